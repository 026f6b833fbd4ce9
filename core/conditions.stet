// What a rule can ask about a change's values, and whether a change meets it.

import ./values { Comparison, Order, Value, are_same, have_same_type }

// `unsure` means that the answer depends on two values that can't be compared.
internal type Verdict = yes | no | unsure

internal fn verdict_of(is_met: Bool) -> Verdict {
  if is_met { :yes } else { :no }
}

// The verdict on two conditions that both have to be met.
internal table both(a: Verdict, b: Verdict) -> Verdict {
  :no  | _    => :no
  _    | :no  => :no
  :yes | :yes => :yes
  _    | _    => :unsure
}

// A condition on one value. An absent value is neither below nor above a bound.
pub type ValueTest =
  | any
  | one_of(List<Value>)
  | none_of(List<Value>)
  | below(Value)
  | at_most(Value)
  | at_least(Value)
  | above(Value)

internal fn ValueTest.judge(self, value: Value, order: Order) -> Verdict {
  claim (result is :yes) == @is_met(value, order, false)
  claim (result is not :no) == @is_met(value, order, true)

  // Whatever "the same" means, a list never overlooks the very value that it has.
  claim if self is :one_of(listed) and listed.any(each => identical(each, value)) { result is :yes }
  claim if self is :none_of(listed) and listed.any(each => identical(each, value)) { result is :no }

  match self {
    :any => :yes
    :one_of(listed) | :none_of(listed) if not can_compare(value, listed) => :unsure
    :one_of(listed) => verdict_of(is_listed(value, listed))
    :none_of(listed) => verdict_of(not is_listed(value, listed))
    :below(bound) => compares_as(value, bound, order, [:less])
    :at_most(bound) => compares_as(value, bound, order, [:less, :equal])
    :at_least(bound) => compares_as(value, bound, order, [:greater, :equal])
    :above(bound) => compares_as(value, bound, order, [:greater])
  }
}

// "443" may well mean 443, so a list that only has other types can't say that it lacks a value.
fn can_compare(value: Value, listed: [Value]) -> Bool {
  wanted = value.value_type() else return true
  listed.any(each => each.value_type() == wanted) or listed.all(each => each is :absent)
}

fn is_listed(value: Value, listed: [Value]) -> Bool { listed.any(each => each.is_same_as(value)) }

// False if the test has a bound that the order can't compare with anything, even itself.
internal fn ValueTest.suits(self, order: Order) -> Bool {
  claim result == not @has_unordered_bound(order)

  match self {
    :any | :one_of(_) | :none_of(_) => true
    :below(bound) | :at_most(bound) | :at_least(bound) | :above(bound) =>
      order.compare(bound, bound) is not none
  }
}

// Which way a value moves. A field that's added or removed goes neither up nor down.
pub type Direction = any | up | down | added | removed

internal fn Direction.judge(self, before: Value, after: Value, order: Order) -> Verdict {
  claim (result is :yes) == @is_met(before, after, order, false)
  claim (result is not :no) == @is_met(before, after, order, true)

  match self {
    :any => :yes
    :up => compares_as(after, before, order, [:greater])
    :down => compares_as(after, before, order, [:less])
    :added => verdict_of(before is :absent and after is not :absent)
    :removed => verdict_of(before is not :absent and after is :absent)
  }
}

fn compares_as(a: Value, b: Value, order: Order, wanted: [Comparison]) -> Verdict {
  if a is :absent or b is :absent { return :no }
  comparison = order.compare(a, b) else return :unsure
  verdict_of(wanted.has(comparison))
}

// The claims above are written in terms of these definitions. In each, `if_unknown` is the answer
// for a value that's present, but that the order or the list can't compare.

internal spec fn ValueTest.is_met(self, value: Value, order: Order, if_unknown: Bool) -> Bool {
  match self {
    :any => true
    :one_of(_) | :none_of(_) if @lists_only_other_types(value) => if_unknown
    :one_of(listed) => any each in listed { are_same(each, value) }
    :none_of(listed) => every each in listed { not are_same(each, value) }
    :below(bound) =>
      order.has_less(value, bound) or (if_unknown and is_unknown(order, value, bound))
    :at_most(bound) => order.has_less(value, bound)
      or order.has_equal(value, bound)
      or (if_unknown and is_unknown(order, value, bound))
    :at_least(bound) => order.has_greater(value, bound)
      or order.has_equal(value, bound)
      or (if_unknown and is_unknown(order, value, bound))
    :above(bound) =>
      order.has_greater(value, bound) or (if_unknown and is_unknown(order, value, bound))
  }
}

// The test is a list that can't compare this value.
pub spec fn ValueTest.lists_only_other_types(self, value: Value) -> Bool {
  self is :one_of(listed) | :none_of(listed)
    and value is not :absent
    and (any each in listed { each is not :absent })
    and every each in listed { not have_same_type(each, value) }
}

internal spec fn Direction.is_met(
  self,
  before: Value,
  after: Value,
  order: Order,
  if_unknown: Bool,
) -> Bool {
  match self {
    :any => true
    :up => order.has_greater(after, before) or (if_unknown and is_unknown(order, after, before))
    :down => order.has_less(after, before) or (if_unknown and is_unknown(order, after, before))
    :added => before is :absent and after is not :absent
    :removed => before is not :absent and after is :absent
  }
}

spec fn is_unknown(order: Order, a: Value, b: Value) -> Bool {
  a is not :absent and b is not :absent and not order.has_place_for(a, b)
}

internal spec fn ValueTest.has_unordered_bound(self, order: Order) -> Bool {
  self is :below(bound) | :at_most(bound) | :at_least(bound) | :above(bound)
    and not order.has_place_for(bound, bound)
}

// Going back along a scale is always a decrease, and never growth, whichever places are compared.
pub proof fn shrinking_is_not_growth(
  order: Order,
  before: Value,
  after: Value,
  from: Size,
  to: Size,
) {
  require order.lists_nothing_twice()
  require order is :scale(names)
    and to < from < names.size
    and before == :text(names[from])
    and after == :text(names[to])
  claim Direction.down.judge(before, after, order) is :yes
  claim Direction.up.judge(before, after, order) is :no
}
