// `import stock_classes` shows the example only what another project would see.
test "the library can be used from outside" {
  main()
  expect Console.print.calls[0].args.t == "CAFE-180G in GDL is AX"
}
