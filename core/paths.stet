// Patterns over field paths, such as `disks.*.size` or `theme.**`.

part paths_proofs

import glob

// A path is a list of names with dots between them. Within a name, `\.` is a dot and `\\` is one
// backslash. Any other backslash stands for itself.
pub fn split_path(path: Str) -> List<Text> {
  claim result == path_names(path)

  // So far, the current name is `name` and then `path[from..at]`.
  var names = List<Text>(), name = "", from = 0, at = 0
  while at < path.size {
    // Reading on from here gives the names that are still to come.
    invariant path_names(path) == names + read_path(name + path.bytes[from..at], path.bytes[at..])

    if path[at] == '.' {
      names.push(name + path[from..at])
      name = ""
      at += 1
      from = at
    } else if path[at] == '\\' and path.get(at + 1) is some('.' | '\\') {
      name.add(path[from..at])
      from = at + 1
      at += 2
    } else {
      at += 1
    }
  }

  names.push(name + path[from..])
  names
}

// Undoes `split_path`.
pub fn join_path(names: [Str]) -> Text {
  claim if names.is_empty() { result == "" } else { path_names(result) == names }

  spellings = names.map(name => escape(name))
  proof if names.size > 0 { joined_names_read_back(names, spellings, []) }
  spellings.join(".")
}

fn escape(name: Str) -> Text {
  claim result == escaped(name)

  proof replacing_escapes(name)
  name.replace(`\`, `\\`).replace(".", `\.`)
}

// `written` has the names that `parts` was parsed from.
pub type Pattern { parts: List<Part>, pub readonly written: ProofOnly<[[u8]]> }
  claim @parts.size == @written.size
    and every at, part in @parts { part.is_parsed_from(@written[at]) }

// `any_names` is `**`, which stands for any number of names, including none.
type Part = exact(Text) | wildcard(Text) | any_names

const wildcard_characters = ascii_set("*?")

// Within one name, `*` matches any run of characters and `?` matches one. Read from the left, a
// backslash makes a dot, a backslash, a `*` or a `?` literal. Any other stands for itself.
pub fn Pattern.new(pattern: Str) -> Pattern {
  claim result.written == pattern_names(pattern)

  parts = split_pattern(pattern).map(name => part_of(name))
  Pattern { parts, written: proof_only(pattern_names(pattern)) }
}

// Divides a pattern at each dot that isn't escaped, and spells each name as `glob` reads it. So the
// escapes stay, and a backslash that stands for itself becomes an escaped one.
fn split_pattern(pattern: Str) -> List<Text> {
  claim result == pattern_names(pattern)

  // So far, the current name is `name` and then `pattern[from..at]`.
  var names = List<Text>(), name = "", from = 0, at = 0
  while at < pattern.size {
    // Reading on from here gives the names that are still to come.
    invariant pattern_names(pattern)
      == names + read_pattern(name + pattern.bytes[from..at], pattern.bytes[at..])

    if pattern[at] == '.' {
      names.push(name + pattern[from..at])
      name = ""
      at += 1
      from = at
    } else if pattern[at] == '\\' and pattern.get(at + 1) is some('.' | '\\' | '*' | '?') {
      at += 2
    } else if pattern[at] == '\\' {
      name.add(pattern[from..at] + `\\`)
      at += 1
      from = at
    } else {
      at += 1
    }
  }

  names.push(name + pattern[from..])
  names
}

fn part_of(name: Str) -> Part {
  claim result.is_parsed_from(name)

  if name == "**" { return :any_names }
  if name.find_in(wildcard_characters) is not none { return :wildcard(name) }
  :exact(unescape(name))
}

// Takes the escapes out of a pattern's name that has no wildcard. Only its dots and backslashes are
// escaped, and all of them are, so it's also the path of just that name.
fn unescape(name: Str) -> Text { split_path(name)[0] }

// Whether the pattern matches the whole of a path, which `split_path` has split.
pub fn Pattern.matches(self, names: [Text]) -> Bool {
  claim result == names_match(@written, 0, names, 0)

  // After a mismatch, the latest `**` takes one more name. Earlier ones never have to, so the work
  // is at most the number of parts times the number of names.
  var part_at = 0, name_at = 0, retry: (Int, Int)? = none
  while name_at < names.size {
    invariant 0 <= part_at <= @parts.size and 0 <= name_at <= names.size
    invariant if retry is some((p, n)) {
      follows_any_names(@written, p, part_at) and n >= 1 and n - 1 + part_at - p == name_at
    }

    invariant names_match(@written, 0, names, 0)
      == (names_match(@written, part_at, names, name_at)
        or (retry is some((p, n)) and names_match(@written, p - 1, names, n)))

    part = @parts.get(part_at)
    if part is some(:any_names) {
      proof if retry is some((p, n)) { later_any_names_will_do(@written, names, p, n, part_at) }
      part_at += 1
      retry = (part_at, name_at + 1)
    } else if part is some(found) and found.matches(names[name_at]) {
      part_at += 1
      name_at += 1
    } else {
      (retry_part, retry_name) = retry else return false
      part_at = retry_part
      name_at = retry_name
      retry = (retry_part, retry_name + 1)
    }
  }

  proof if retry is some((p, n)) { too_few_names_left(@written, names, p, n, part_at) }
  proof only_any_names_match_nothing(@written, names, part_at)
  @parts[part_at..].all(part => part is :any_names)
}

fn Part.matches(self, name: Str) -> Bool {
  match self {
    :exact(text) => text == name
    :wildcard(pattern) => glob.matches_wildcard(pattern, name)
    :any_names => true
  }
}

// A pattern with no `*` or `?` matches the field whose path is spelled the same, and no other.
pub proof fn plain_pattern_matches_one_field(pattern: Str, path: Str) {
  require not pattern.has('*'), not pattern.has('?')
  claim path_matches(pattern, path) == (path_names(pattern) == path_names(path))

  plain_pattern_reads_as_path([], pattern)
  plain_names_match(pattern_names(pattern), path_names(pattern), path_names(path), 0)
}

// The claims above are written in terms of these definitions.

pub spec fn path_matches(pattern: Str, path: Str) -> Bool {
  names_match(pattern_names(pattern), 0, path_names(path), 0)
}

pub spec fn path_names(path: [u8]) -> [[u8]] { read_path([], path) }

// Reads from the left. `name` is what has been read of the current name.
spec fn read_path(name: [u8], rest: [u8]) -> [[u8]] {
  decreases rest.size

  if rest.size == 0 { return [name] }
  if rest[0] == '.' { return [name] + read_path([], rest[1..]) }
  if rest[0] == '\\' and rest.size > 1 and (rest[1] == '.' or rest[1] == '\\') {
    return read_path(name + [rest[1]], rest[2..])
  }

  read_path(name + [rest[0]], rest[1..])
}

// Every backslash in a pattern's names is part of an escape, which `name_matches` reads.
pub spec fn pattern_names(pattern: [u8]) -> [[u8]] { read_pattern([], pattern) }

spec fn read_pattern(name: [u8], rest: [u8]) -> [[u8]] {
  decreases rest.size

  if rest.size == 0 { return [name] }
  if rest[0] == '.' { return [name] + read_pattern([], rest[1..]) }
  if rest[0] == '\\' and rest.size > 1 and rest[1] is '.' | '\\' | '*' | '?' {
    return read_pattern(name + rest[..2], rest[2..])
  }

  if rest[0] == '\\' { return read_pattern(name + ['\\', '\\'], rest[1..]) }
  read_pattern(name + [rest[0]], rest[1..])
}

// Whether a pattern's names from `at` on match a path's from `name_at` on. It tries every number of
// names for each `**`.
spec fn names_match(pattern: [[u8]], at: Int, names: [[u8]], name_at: Int) -> Bool {
  decreases pattern.size - at + names.size - name_at

  if at < 0 or name_at < 0 or name_at > names.size { return false }
  if at >= pattern.size { return name_at == names.size }
  if pattern[at] == "**" {
    return names_match(pattern, at + 1, names, name_at)
      or (name_at < names.size and names_match(pattern, at, names, name_at + 1))
  }

  name_at < names.size
    and name_matches(pattern[at], names[name_at])
    and names_match(pattern, at + 1, names, name_at + 1)
}

spec fn name_matches(pattern: [u8], name: [u8]) -> Bool {
  if not has_wildcard(pattern) { return path_names(pattern).first() == name }

  // Every real text meets these conditions, but a proof's lists have no limit.
  max(pattern.size, name.size) <= Size.max_items()
    and pattern.utf8() is some(text)
    and glob.matches_wildcard(text, name)
}

spec fn has_wildcard(name: [u8]) -> Bool { name.has('*') or name.has('?') }

spec fn Part.is_parsed_from(self, name: [u8]) -> Bool {
  match self {
    :exact(text) =>
      path_names(name).first() is some(plain) and text == plain and not has_wildcard(name)
    :wildcard(text) => text == name and has_wildcard(name) and name != "**"
    :any_names => name == "**"
  }
}
