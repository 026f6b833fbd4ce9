// Patterns over field paths, such as `disks.*.size` or `theme.**`.

import glob

// A path is a list of names with dots between them.
pub fn split_path(path: Str) -> List<Str> { path.split('.').list() }

pub type Pattern { parts: List<Part> }

// `any_names` is `**`, which stands for any number of names, including none.
type Part = exact(Text) | wildcard(Text) | any_names

const wildcard_characters = ascii_set(`*?\`)

// Within one name, `*` matches any run of characters, `?` matches one, and a backslash makes the
// next one literal.
pub fn Pattern.new(pattern: Str) -> Pattern { Pattern { parts: split_path(pattern).map(part_of) } }

fn part_of(name: Str) -> Part {
  if name == "**" { return :any_names }
  if name.find_in(wildcard_characters) is none { :exact(name) } else { :wildcard(name) }
}

// Whether the pattern matches the whole of a path, which `split_path` has split.
pub fn Pattern.matches(self, names: [Str]) -> Bool {
  // After a mismatch, the latest `**` takes one more name. Earlier ones never have to, so the work
  // is at most the number of parts times the number of names.
  var part_at = 0, name_at = 0, retry: (Int, Int)? = none
  while name_at < names.size {
    part = @parts.get(part_at)
    if part is some(:any_names) {
      part_at += 1
      retry = (part_at, name_at + 1)
    } else if part is some(found) and found.matches(names[name_at]) {
      part_at += 1
      name_at += 1
    } else {
      (retry_part, retry_name) = retry else return false
      part_at = retry_part
      name_at = retry_name
      retry = (retry_part, retry_name + 1)
    }
  }

  @parts[part_at..].all(part => part is :any_names)
}

fn Part.matches(self, name: Str) -> Bool {
  match self {
    :exact(text) => text == name
    :wildcard(pattern) => glob.matches_wildcard(pattern, name)
    :any_names => true
  }
}
