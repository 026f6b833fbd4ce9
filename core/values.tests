test "ints and floats are compared exactly" {
  expect Order.numbers.compare(:int(2), :int(3)) == :less
  expect Order.numbers.compare(:float(2.5), :float(-1.0)) == :greater
  expect Order.numbers.compare(:int(2), :float(2.5)) == :less
  expect Order.numbers.compare(:int(-2), :float(-2.5)) == :greater
  expect Order.numbers.compare(:float(-0.0), :int(0)) == :equal

  // The first rounds to the second as a float.
  expect Order.numbers.compare(:int((1 << 53) + 1), :float(F64(1 << 53))) == :greater
  expect Order.numbers.compare(:int(Int.max_value()), :float(F64(Int.max_value()))) == :less
  expect Order.numbers.compare(:int(Int.min_value()), :float(F64(Int.min_value()))) == :equal
  expect Order.numbers.compare(:int(Int.min_value()), :float(-F64.infinity())) == :greater
}

test "only numbers have a place among numbers" {
  other = each(Value.absent, Value.bool(true), Value.text("5"), Value.float(0.0 / 0.0))
  number = each(Value.int(5), Value.float(5.0))
  expect Order.numbers.compare(number, other) is none
  expect Order.numbers.compare(other, number) is none
}

test "swapping two values reverses their comparison" (a: Value, b: Value) {
  expect Order.numbers.compare(a, b) == Order.numbers.compare(b, a).map(opposite)
}

test "a scale orders its own texts and nothing else" {
  sizes = Order.scale(["small", "medium", "large"])
  expect sizes.compare(:text("small"), :text("large")) == :less
  expect sizes.compare(:text("large"), :text("medium")) == :greater
  expect sizes.compare(:text("large"), :text("huge")) is none
  expect sizes.compare(:int(0), :int(1)) is none
}

fn always_less(_a: Value, _b: Value) -> Comparison? { :less }

test "a custom order is asked about every value that's present" {
  order = Order.custom(always_less)
  expect order.compare(:bool(true), :int(1)) == :less
  expect order.compare(:absent, :int(1)) is none and order.compare(:int(1), :absent) is none
}

expect Value.int(2).is_same_as(:float(2.0)) and Value.text("a").is_same_as(:text("a"))
expect Value.float(0.0).is_same_as(:float(-0.0))
expect not Value.int(2).is_same_as(:text("2")) and not Value.absent.is_same_as(:text(""))
expect Value.float(0.0 / 0.0).is_same_as(:float(0.0 / 0.0))
expect "{Value.text("a\nb")} {Value.absent} {Value.float(1.5)}" == `"a\nb" (absent) 1.5`

test "values that are nearly the same are different" {
  (a, b) = each(
    (Value.text("Prod"), Value.text("prod")),
    (Value.text("prod"), Value.text("prod ")),
    (Value.text("1.0"), Value.text("1.00")),
    (Value.float(0.0000001), Value.float(0.0000005)),
    (Value.float(1.0), Value.float(1.0 + F64.epsilon())),
    (Value.float(F64.max_value()), Value.float(F64.infinity())),
    (Value.int(0), Value.float(F64.from_bits(1))),
    (Value.int((1 << 53) + 1), Value.float(F64(1 << 53))),
    (Value.int((1 << 53) + 1), Value.int(1 << 53)),
    (Value.int(Int.max_value()), Value.float(F64(Int.max_value()))),
    (Value.bool(false), Value.bool(true)),
    (Value.bool(false), Value.int(0)),
    (Value.bool(false), Value.absent),
  )

  expect not a.is_same_as(b) and not b.is_same_as(a)
}

test "a float is less than the very next one" {
  bits = each(0.0, 0.0000001, 1.0, 1e300).bits()
  expect Order.numbers.compare(:float(F64.from_bits(bits)), :float(F64.from_bits(bits + 1)))
    == :less
}
