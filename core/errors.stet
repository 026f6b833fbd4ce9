import printf { replace_control_chars }

// What's wrong with a policy, or with the components that it's applied to.
pub type SetupError =
  | duplicate_action(Text)
  | unknown_action(Text)
  // Each of these actions covers the next, and the last covers the first, so none is the strongest.
  | cover_cycle(List<Text>)
  // An action claims to do all that another does, with less disruption. Whether a change fits under
  // a limit would then depend on what else is in its batch.
  | covers_more_disruptive(action: Text, covered: Text)
  // The rule of this name has a bound that its order can't compare with any value.
  | unordered_bound(Text)
  // The rule's scale lists this text twice, so a decrease could pass for an increase.
  | duplicate_in_scale(rule: Text, text: Text)
  | duplicate_component(Text)
  | unknown_component(Text)
  // Each of these components depends on the next, and the last on the first, so none can go first.
  | dependency_cycle(List<Text>)
  | duplicate_link(Text)
  | no_members(link: Text)
  // The link reaches dependents, but has no second member to select their changes.
  | no_dependent_member(link: Text)
  | negative_shared_names(link: Text)

pub SetupError is Shown {
  fn text(self) -> Text {
    message = match self {
      :duplicate_action(name) => "the action {name} is declared twice"
      :unknown_action(name) => "no action is named {name}"
      :cover_cycle(names) => "these actions cover each other in a cycle: {names.join(", ")}"
      :covers_more_disruptive(action, covered) =>
        "{action} covers {covered}, so its disruption can't be lower"
      :unordered_bound(rule) => "the rule {rule} has a bound that its order can't compare"
      :duplicate_in_scale(rule, text) => "the rule {rule} has a scale that lists \"{text}\" twice"
      :duplicate_component(name) => "the component {name} is declared twice"
      :unknown_component(name) => "no component is named {name}"
      :dependency_cycle(names) =>
        "these components depend on each other in a cycle: {names.join(", ")}"
      :duplicate_link(name) => "the link {name} is declared twice"
      :no_members(link) => "the link {link} has no members"
      :no_dependent_member(link) =>
        "the link {link} reaches dependents, so it needs a second member"
      :negative_shared_names(link) => "the link {link} has a negative count of shared names"
    }

    replace_control_chars(message)
  }
}

// What's wrong with a batch of changes.
pub type BatchError =
  // Nothing says what depends on this component, so a plan could miss its dependents.
  | unknown_component(Text)
  // Each of the two changes could look mild, while the field's overall change isn't.
  | changed_twice(component: Text, path: Text)

pub BatchError is Shown {
  fn text(self) -> Text {
    message = match self {
      :unknown_component(name) => "no component is named {name}"
      :changed_twice(component, path) => "{component} {path} is changed twice in one batch"
    }

    replace_control_chars(message)
  }
}
