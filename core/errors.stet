// What's wrong with a policy.
pub type SetupError =
  | duplicate_action(Text)
  | unknown_action(Text)
  // Each of these actions covers the next, and the last covers the first, so none is the strongest.
  | cover_cycle(List<Text>)
  // An action claims to do all that another does, with less disruption. Whether a change fits under
  // a limit would then depend on what else is in its batch.
  | covers_more_disruptive(action: Text, covered: Text)
  // The rule of this name has a bound that its order can't compare with any value.
  | unordered_bound(Text)

pub SetupError is Shown {
  fn text(self) -> Text {
    match self {
      :duplicate_action(name) => "the action {name} is declared twice"
      :unknown_action(name) => "no action is named {name}"
      :cover_cycle(names) => "these actions cover each other in a cycle: {names.join(", ")}"
      :covers_more_disruptive(action, covered) =>
        "{action} covers {covered}, so its disruption can't be lower"
      :unordered_bound(rule) => "the rule {rule} has a bound that its order can't compare"
    }
  }
}
