// The values that a field can have, and the ways to put them in order.

import json

// A field that's added was `absent` before, and one that's removed is `absent` afterward.
pub type Value = absent | bool(Bool) | int(Int) | float(F64) | text(Text)

pub Value is Shown {
  fn text(self) -> Text {
    match self {
      :absent => "(absent)"
      :bool(flag) => "{flag}"
      :int(number) => "{number}"
      :float(number) => "{number}"
      :text(words) => json.quote(words)
    }
  }
}

// Like `==`, except that numbers are compared by their exact values, so 2 is the same as 2.0.
pub fn Value.is_same_as(self, other: Value) -> Bool {
  self == other or compare_numbers(self, other) == :equal
}

pub type Comparison = less | equal | greater

// Which of two values is the greater.
pub type Order =
  // Ints and floats by their size. Nothing else can be compared.
  | numbers
  // These texts, from the least to the greatest. Nothing else can be compared.
  | scale(List<Text>)
  // Your own function, for versions or sizes with units. It returns none if it can't tell, and it's
  // never given an absent value.
  | custom(fn(Value, Value) -> Comparison?)

// Says how `a` compares with `b`, or returns none if this order has no place for one of them.
pub fn Order.compare(self, a: Value, b: Value) -> Comparison? {
  if a is :absent or b is :absent { return none }

  match self {
    :numbers => compare_numbers(a, b)
    :scale(names) => compare_ints(try rank(names, a), try rank(names, b))
    :custom(compare) => compare(a, b)
  }
}

fn rank(names: [Text], value: Value) -> Int? {
  :text(name) = value else return none
  names.find(name)
}

fn compare_numbers(a: Value, b: Value) -> Comparison? {
  if a is :int(x) and b is :int(y) { return compare_ints(x, y) }
  if a is :float(x) and b is :float(y) { return compare_floats(x, y) }
  if a is :int(x) and b is :float(y) { return compare_int_with_float(x, y) }
  if a is :float(x) and b is :int(y) { return opposite(try compare_int_with_float(y, x)) }
  none
}

fn compare_ints(a: Int, b: Int) -> Comparison {
  if a < b { :less } else if a > b { :greater } else { :equal }
}

fn compare_floats(a: F64, b: F64) -> Comparison? {
  if a < b { :less } else if a > b { :greater } else if a == b { :equal } else { none }
}

// Converting `a` to a float would round it, and could hide a change between two large numbers.
fn compare_int_with_float(a: Int, b: F64) -> Comparison? {
  if b.is_nan() { return none }
  whole = b.to_int() else return if b > 0.0 { :less } else { :greater }
  if a == whole { compare_floats(F64(whole), b) } else { compare_ints(a, whole) }
}

table opposite(comparison: Comparison) -> Comparison {
  :less    => :greater
  :equal   => :equal
  :greater => :less
}
