import printf { replace_control_chars }
import ./values { Value }

// One field of one component going from one value to another. The path has dots between its names,
// as in "disks.0.size". Within a name, `\.` is a dot and `\\` is one backslash.
pub data Change { component: Text, path: Text, before: Value, after: Value }

pub Change is Shown {
  fn text(self) -> Text {
    replace_control_chars("{@component} {@path}: {@before} -> {@after}")
  }
}
