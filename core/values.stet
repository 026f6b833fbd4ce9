// The values that a field can have, and the ways to put them in order.

import json
import printf { replace_control_chars }

// A field that's added was `absent` before, and one that's removed is `absent` afterward.
pub type Value = absent | bool(Bool) | int(Int) | float(F64) | text(Text)

pub Value is Shown {
  fn text(self) -> Text {
    match self {
      :absent => "(absent)"
      :bool(flag) => "{flag}"
      :int(number) => "{number}"
      :float(number) => "{number}"
      :text(words) => replace_control_chars(json.quote(words))
    }
  }
}

// Like `==`, except that numbers are compared by their exact values, so 2 is the same as 2.0, and
// that every NaN is the same as every other.
pub fn Value.is_same_as(self, other: Value) -> Bool {
  claim result == are_same(self, other)
  claim if identical(self, other) { result }

  self == other or compare_numbers(self, other) == :equal or (@is_nan() and other.is_nan())
}

fn Value.is_nan(self) -> Bool { self is :float(number) and number.is_nan() }

internal type ValueType = boolean | number | text

internal fn Value.value_type(self) -> ValueType? {
  match self {
    :absent => none
    :bool(_) => :boolean
    :int(_) | :float(_) => :number
    :text(_) => :text
  }
}

pub type Comparison = less | equal | greater

// Which of two values is the greater.
pub type Order =
  // Ints and floats by their size. Nothing else can be compared.
  | numbers
  // These texts, each listed once, from the least to the greatest. Nothing else can be compared.
  | scale(List<Text>)
  // Your own function, for versions or sizes with units. It returns none if it can't tell, and it's
  // never given an absent value.
  | custom(fn(Value, Value) -> Comparison?)

// Says how `a` compares with `b`, or returns none if this order has no place for one of them.
pub fn Order.compare(self, a: Value, b: Value) -> Comparison? {
  claim (result == :less) == @has_less(a, b)
  claim (result == :equal) == @has_equal(a, b)
  claim (result == :greater) == @has_greater(a, b)

  if a is :absent or b is :absent { return none }

  match self {
    :numbers => compare_numbers(a, b)
    :scale(names) => compare_ints(try rank(names, a), try rank(names, b))
    :custom(compare) => compare(a, b)
  }
}

// The first text that a scale lists for a second time. It would be both below and above the texts
// between its two places.
internal fn Order.repeated_text(self) -> Text? {
  claim (result is none) == @lists_nothing_twice()

  :scale(names) = self else return none
  var seen = Set<Text>()
  for name in names {
    if not seen.put(name) { return name }
  }

  none
}

fn rank(names: [Text], value: Value) -> Int? {
  :text(name) = value else return none
  names.find(name)
}

fn compare_numbers(a: Value, b: Value) -> Comparison? {
  if a is :int(x) and b is :int(y) { return compare_ints(x, y) }
  if a is :float(x) and b is :float(y) { return compare_floats(x, y) }
  if a is :int(x) and b is :float(y) { return compare_int_with_float(x, y) }
  if a is :float(x) and b is :int(y) { return opposite(try compare_int_with_float(y, x)) }
  none
}

fn compare_ints(a: Int, b: Int) -> Comparison {
  if a < b { :less } else if a > b { :greater } else { :equal }
}

fn compare_floats(a: F64, b: F64) -> Comparison? {
  if a < b { :less } else if a > b { :greater } else if a == b { :equal } else { none }
}

// Converting `a` to a float would round it, and could hide a change between two large numbers.
fn compare_int_with_float(a: Int, b: F64) -> Comparison? {
  if b.is_nan() { return none }
  whole = b.to_int() else return if b > 0.0 { :less } else { :greater }
  if a == whole { compare_floats(F64(whole), b) } else { compare_ints(a, whole) }
}

table opposite(comparison: Comparison) -> Comparison {
  :less    => :greater
  :equal   => :equal
  :greater => :less
}

// The claims above are written in terms of these definitions, which call none of the code.

pub spec fn are_same(a: Value, b: Value) -> Bool {
  match a {
    :absent => b is :absent
    :bool(x) => b is :bool(y) and x == y
    :text(x) => b is :text(y) and x == y
    :int(_) | :float(_) => are_equal_numbers(a, b) or identical(a, b)  // All NaNs are identical.
  }
}

// An absent value has no type.
internal spec fn have_same_type(a: Value, b: Value) -> Bool {
  match a {
    :absent => false
    :bool(_) => b is :bool(_)
    :text(_) => b is :text(_)
    :int(_) | :float(_) => b is :int(_) | :float(_)
  }
}

spec fn are_equal_numbers(a: Value, b: Value) -> Bool {
  match a {
    :int(x) => (b is :int(y) and x == y) or (b is :float(y) and is_exactly(y, x))
    :float(x) => (b is :float(y) and x == y) or (b is :int(y) and is_exactly(x, y))
    else => false
  }
}

// Each converts to the other, so nothing was rounded away in either direction.
spec fn is_exactly(float: F64, int: Int) -> Bool { float.to_int() == int and F64(int) == float }

spec fn is_smaller_number(a: Value, b: Value) -> Bool {
  match a {
    :int(x) => (b is :int(y) and x < y) or (b is :float(y) and is_above(y, x))
    :float(x) => (b is :float(y) and x < y) or (b is :int(y) and is_below(x, y))
    else => false
  }
}

// A float's whole part decides, and then its fraction. One that's beyond all Ints goes by its sign.
spec fn is_above(float: F64, int: Int) -> Bool {
  whole = float.to_int() else return float > 0.0
  whole > int or (whole == int and float > F64(int))
}

spec fn is_below(float: F64, int: Int) -> Bool {
  whole = float.to_int() else return float < 0.0
  whole < int or (whole == int and float < F64(int))
}

spec fn comes_earlier(names: [Text], a: Value, b: Value) -> Bool {
  a is :text(x)
    and b is :text(y)
    and names.find(x) is some(i)
    and names.find(y) is some(j)
    and i < j
}

internal spec fn Order.has_less(self, a: Value, b: Value) -> Bool {
  match self {
    :numbers => is_smaller_number(a, b)
    :scale(names) => comes_earlier(names, a, b)
    :custom(compare) => a is not :absent and b is not :absent and compare(a, b) == :less
  }
}

internal spec fn Order.has_equal(self, a: Value, b: Value) -> Bool {
  match self {
    :numbers => are_equal_numbers(a, b)
    :scale(names) => a is :text(x) and b is :text(y) and x == y and names.has(x)
    :custom(compare) => a is not :absent and b is not :absent and compare(a, b) == :equal
  }
}

internal spec fn Order.has_greater(self, a: Value, b: Value) -> Bool {
  match self {
    :numbers => is_smaller_number(b, a)
    :scale(names) => comes_earlier(names, b, a)
    :custom(compare) => a is not :absent and b is not :absent and compare(a, b) == :greater
  }
}

internal spec fn Order.has_place_for(self, a: Value, b: Value) -> Bool {
  @has_less(a, b) or @has_equal(a, b) or @has_greater(a, b)
}

pub spec fn Order.lists_nothing_twice(self) -> Bool {
  :scale(names) = self else return true
  every at, name in names { not names[..at].has(name) }
}
