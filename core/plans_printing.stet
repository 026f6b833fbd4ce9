// How a plan and a deferred change print.

part of plans

// Numbers the steps from 1, and lists each one's causes below it.
pub Plan is Shown {
  fn text(self) -> Text {
    if @steps.is_empty() { return "nothing to do" }

    var lines = List<Text>()
    for index, step in @steps {
      lines.push("{index + 1}. {step.action} {step.component}")
      for cause in step.causes { lines.push("   {@describe(cause)}") }
    }

    // A line break in a name mustn't pass for another step.
    lines.map(line => replace_control_chars(line)).join("\n")
  }
}

fn Plan.describe(self, cause: Cause) -> Text {
  match cause.origin {
    :change(index, reason) => "{@changes[index]} needs {cause.needs} ({describe_reason(reason)})"
    :step(index) => {
      step = @steps[index]
      "{cause.needs} spreads from step {index + 1} ({step.action} {step.component})"
    }
  }
}

fn describe_reason(reason: Reason) -> Text {
  match reason {
    :rule(name) => "rule: {name}"
    :possible_rule(name) => "can't compare the values, so assuming rule: {name}"
    :default => "default: no rule recognizes it"
  }
}

pub Deferred is Shown {
  fn text(self) -> Text {
    need = "needs {@peak.action} of {@peak.component}"
    disruption = "disruption {@peak.disruption}"
    line = if @waits_for is some(blocker) {
      links = blocker.links.join(", ")
      "{@change} waits for {blocker.change}, which {need} ({disruption}; linked by: {links})"
    } else {
      "{@change} {need} ({disruption})"
    }

    replace_control_chars(line)
  }
}
