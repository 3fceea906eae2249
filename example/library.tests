// `import stock_classes` shows the example only what another project would see.
test "the library can be used from outside" {
  expect main() == 0
  printed = Console.print.calls.map(call => call.args.t)
  expect printed.first() == "CAFE-180G in GDL is AX" and printed.last() == "  53.00 points from AY"
}
