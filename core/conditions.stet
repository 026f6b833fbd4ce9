// What a rule can ask about a change's values, and whether a change meets it.

import ./values { Comparison, Order, Value }

// `unsure` means that the answer depends on two values that can't be compared.
internal type Verdict = yes | no | unsure

internal fn verdict_of(is_met: Bool) -> Verdict {
  if is_met { :yes } else { :no }
}

// The verdict on two conditions that both have to be met.
internal table both(a: Verdict, b: Verdict) -> Verdict {
  :no  | _    => :no
  _    | :no  => :no
  :yes | :yes => :yes
  _    | _    => :unsure
}

// A condition on one value. An absent value is neither below nor above a bound.
pub type ValueTest =
  | any
  | one_of(List<Value>)
  | none_of(List<Value>)
  | below(Value)
  | at_most(Value)
  | at_least(Value)
  | above(Value)

internal fn ValueTest.judge(self, value: Value, order: Order) -> Verdict {
  match self {
    :any => :yes
    :one_of(listed) => verdict_of(listed.any(each => each.is_same_as(value)))
    :none_of(listed) => verdict_of(not listed.any(each => each.is_same_as(value)))
    :below(bound) => compares_as(value, bound, order, [:less])
    :at_most(bound) => compares_as(value, bound, order, [:less, :equal])
    :at_least(bound) => compares_as(value, bound, order, [:greater, :equal])
    :above(bound) => compares_as(value, bound, order, [:greater])
  }
}

// False if the test has a bound that the order can't compare with anything, even itself.
internal fn ValueTest.suits(self, order: Order) -> Bool {
  match self {
    :any | :one_of(_) | :none_of(_) => true
    :below(bound) | :at_most(bound) | :at_least(bound) | :above(bound) =>
      order.compare(bound, bound) is not none
  }
}

// Which way a value moves. A field that's added or removed goes neither up nor down.
pub type Direction = any | up | down | added | removed

internal fn Direction.judge(self, before: Value, after: Value, order: Order) -> Verdict {
  match self {
    :any => :yes
    :up => compares_as(after, before, order, [:greater])
    :down => compares_as(after, before, order, [:less])
    :added => verdict_of(before is :absent and after is not :absent)
    :removed => verdict_of(before is not :absent and after is :absent)
  }
}

fn compares_as(a: Value, b: Value, order: Order, wanted: [Comparison]) -> Verdict {
  if a is :absent or b is :absent { return :no }
  comparison = order.compare(a, b) else return :unsure
  verdict_of(wanted.has(comparison))
}
