fn matches(pattern: Str, path: Str) -> Bool { Pattern.new(pattern).matches(split_path(path)) }

test "a plain pattern matches one whole path" {
  expect matches("disk.size", "disk.size")
  expect not matches("disk.size", each("disk", "size", "disk.size.max", "disk.sizes", "Disk.size"))
}

test "* and ? stay within one name" {
  expect matches("disks.*.size", "disks.0.size")
  expect not matches("disks.*.size", each("disks.size", "disks.a.b.size"))
  expect matches("log_*", "log_level") and not matches("log_*", "log_file.mode")
  expect matches("eth?", "eth0") and not matches("eth?", "eth10")
  expect matches(`hosts.\*`, "hosts.*") and not matches(`hosts.\*`, "hosts.a")
}

test "empty names, escapes and other alphabets are matched like any other" {
  expect matches("", "") and not matches("", each("a", "."))
  expect matches("a.*", "a.") and not matches("a.*", "a")
  expect matches("a..b", "a..b") and not matches("a..b", "a.b")
  expect matches(`a\b`, `a\b`) and not matches(`a\b`, "ab")
  expect matches(`what\?`, "what?") and not matches(`what\?`, "whats")
  expect matches("caf?", "café") and not matches("caf??", "café")
  expect not matches("Log_*", "log_level") and not matches("a**", "a.b")
}

test "** stands for any number of names" {
  expect matches("theme.**", each("theme", "theme.color", "theme.dark.color"))
  expect not matches("theme.**", "themes.color")
  expect matches("**.color", each("color", "color.color", "a.b.color"))
}

test "many ** don't make a mismatch slow" {
  expect not matches("**.a.".repeat(40) + "b", "a.".repeat(400) + "c")
}

// Tries every number of names for each `**`.
fn matches_slowly(pattern: [Text], names: [Text]) -> Bool {
  first = pattern.first() else return names.is_empty()
  if first == "**" and matches_slowly(pattern[1..], names) { return true }
  name = names.first() else return false
  if first == "**" { return matches_slowly(pattern, names[1..]) }
  name_matches_slowly(first.char_list(), name.char_list())
    and matches_slowly(pattern[1..], names[1..])
}

// Every path of one to five of these names.
fn all_paths(names: [Str]) -> List<Text> {
  var paths = names.map(name => Text(name)), longest = copy paths
  for _ in 1..5 {
    longest = longest.flat_map(path => names.map(name => "{path}.{name}"))
    paths.extend(longest)
  }

  paths
}

test "every short pattern agrees with a slow matcher on every short path" {
  paths = all_paths(["a", "b"])
  for pattern in all_paths(["a", "b", "*", "**"]) {
    parts = divide_slowly(pattern, `\\`, `\.`)
    for path in paths {
      expect matches(pattern, path) == matches_slowly(parts, divide_slowly(path, `\`, "."))
    }
  }
}

// Goes by whole characters, and tries every run for each `*`.
fn name_matches_slowly(pattern: [Char], name: [Char]) -> Bool {
  first = pattern.first() else return name.is_empty()
  if first == '*' and name_matches_slowly(pattern[1..], name) { return true }
  next = name.first() else return false
  if first == '*' { return name_matches_slowly(pattern, name[1..]) }
  if first == '\\' and pattern.get(1) is some('.' | '\\' | '*' | '?') {
    return pattern[1] == next and name_matches_slowly(pattern[2..], name[1..])
  }

  (first == '?' or first == next) and name_matches_slowly(pattern[1..], name[1..])
}

// Every name of at most `length` of these characters.
fn all_names(characters: [Str], length: Int) -> List<Text> {
  var names: List<Text> = [""], longest = copy names
  for _ in 0..length {
    longest = longest.flat_map(name => characters.map(character => "{name}{character}"))
    names.extend(longest)
  }

  names
}

test "wildcards within a name agree with a slow matcher, on characters of every width" {
  names = all_names(["a", "é", "色", "🎨", "*", `\`], 3)
  for pattern in all_names(["a", "色", "*", "?", `\`], 5) {
    parsed = Pattern.new(pattern)
    characters = pattern.char_list()
    for name in names {
      expect parsed.matches([name]) == name_matches_slowly(characters, name.char_list())
    }
  }
}

// Hides the escapes as B and D, divides at the dots that are left, and then puts these in for them.
fn divide_slowly(text: Str, backslash: Str, dot: Str) -> List<Text> {
  hidden = text.replace(`\\`, "B").replace(`\.`, "D")
  hidden.split('.').map(name => name.replace("B", backslash).replace("D", dot))
}

test "dots and backslashes agree with a slow matcher, wherever they are in a pattern or a path" {
  paths = all_names(["é", ".", `\`], 4).map(path => (path, divide_slowly(path, `\`, ".")))
  for pattern in all_names(["é", ".", `\`, "*", "?"], 5) {
    parsed = Pattern.new(pattern)
    parts = divide_slowly(pattern, `\\`, `\.`)
    for (path, names) in paths {
      expect parsed.matches(split_path(path)) == matches_slowly(parts, names)
    }
  }
}

test "a path that's made from names is read as those names" {
  short = all_names(["é", ".", `\`], 3)
  for first in short {
    for second in short {
      expect split_path(join_path([first, second])) == [first, second]
    }
  }
}
