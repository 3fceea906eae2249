test "classes have the names that planners use" {
  expect all_classes().map(class => "{class}").join(" ")
    == "AX AY AZ AS BX BY BZ BS CX CY CZ CS NEW DEAD UNRATED DELISTED"
}

test "a class reads back from its name" (class: Class) { expect Class.read("{class}") == class }

expect Class.read(each("", "A", "XA", "ax")) is none
