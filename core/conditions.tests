// The verdicts on 4, 5.0, 6, an absent value and a text.
fn verdicts(test: ValueTest) -> List<Verdict> {
  samples: List<Value> = [:int(4), :float(5.0), :int(6), :absent, :text("5")]
  samples.map(value => test.judge(value, :numbers))
}

expect verdicts(:any) == [:yes, :yes, :yes, :yes, :yes]
expect verdicts(:one_of([:int(5), :absent])) == [:no, :yes, :no, :yes, :unsure]
expect verdicts(:none_of([:int(5), :absent])) == [:yes, :no, :yes, :no, :unsure]
expect verdicts(:below(:int(5))) == [:yes, :no, :no, :no, :unsure]
expect verdicts(:at_most(:int(5))) == [:yes, :yes, :no, :no, :unsure]
expect verdicts(:at_least(:int(5))) == [:no, :yes, :yes, :no, :unsure]
expect verdicts(:above(:int(5))) == [:no, :no, :yes, :no, :unsure]

test "every NaN is in a list that has one, and in no other" {
  nan = Value.float(F64.from_bits(each(0x7ff8_0000_0000_0000, 0xfff8_0000_0000_0001)))
  with_nan: List<Value> = [:int(1), :float(0.0 / 0.0)]
  expect ValueTest.one_of(with_nan).judge(nan, :numbers) == :yes
  expect ValueTest.none_of(with_nan).judge(nan, :numbers) == :no
  expect ValueTest.one_of(with_nan).judge(:float(0.0), :numbers) == :no

  without: List<Value> = [:float(0.0), :text("NaN"), :absent]
  expect ValueTest.one_of(without).judge(nan, :numbers) == :no
  expect ValueTest.none_of(without).judge(nan, :numbers) == :yes
}

test "a bound is compared by the order that it's given" {
  sizes = Order.scale(["s", "m", "xl"])
  samples: List<Value> = [:text("s"), :text("m"), :text("xl"), :absent, :int(5)]
  (test, expected) = each(
    (ValueTest.below(:text("m")), [Verdict.yes, :no, :no, :no, :unsure]),
    (ValueTest.at_most(:text("m")), [Verdict.yes, :yes, :no, :no, :unsure]),
    (ValueTest.at_least(:text("m")), [Verdict.no, :yes, :yes, :no, :unsure]),
    (ValueTest.above(:text("m")), [Verdict.no, :no, :yes, :no, :unsure]),
  )

  expect test.suits(sizes) and not test.suits(:numbers)
  expect samples.map(value => test.judge(value, sizes)) == expected
}

// The verdicts of any, up, down, added and removed.
fn directions(before: Value, after: Value, order: Order = :numbers) -> List<Verdict> {
  Direction.all.map(direction => direction.judge(before, after, order))
}

expect directions(:int(1), :int(2)) == [:yes, :yes, :no, :no, :no]
expect directions(:int(2), :float(1.5)) == [:yes, :no, :yes, :no, :no]
expect directions(:absent, :int(2)) == [:yes, :no, :no, :yes, :no]
expect directions(:int(2), :absent) == [:yes, :no, :no, :no, :yes]
expect directions(:text("auto"), :int(2)) == [:yes, :unsure, :unsure, :no, :no]
expect directions(:text("xl"), :text("s"), :scale(["s", "m", "xl"])) == [:yes, :no, :yes, :no, :no]

test "one condition that isn't met settles it, whatever the other" {
  other = each(Verdict.all)
  expect both(:no, other) == :no and both(other, :no) == :no
  expect both(:yes, other) == other and both(other, :yes) == other
  expect both(:unsure, :unsure) == :unsure
}

test "a bound has to have a place in its order" {
  expect ValueTest.below(:int(5)).suits(:numbers)
  expect ValueTest.one_of([:text("5")]).suits(:numbers)
  expect not ValueTest.below(each(Value.absent, Value.text("5"))).suits(:numbers)
  expect not ValueTest.at_least(:text("xxl")).suits(:scale(["s", "m", "xl"]))
}
