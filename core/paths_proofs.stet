// Why `Pattern.matches` only ever has to go back to the latest `**`, why a path that `join_path`
// makes is read as the same names, and why a pattern without wildcards is read as a path is.

part of paths

// There's a `**` just before `from`, and no other until `to`.
spec fn follows_any_names(pattern: [[u8]], from: Int, to: Int) -> Bool {
  1 <= from <= to <= pattern.size
    and pattern[from - 1] == "**"
    and every i in from..to { pattern[i] != "**" }
}

proof fn only_any_names_match_nothing(pattern: [[u8]], names: [[u8]], at: Int) {
  require 0 <= at <= pattern.size
  decreases pattern.size - at
  claim names_match(pattern, at, names, names.size)
    == every i in at..pattern.size { pattern[i] == "**" }

  if at < pattern.size { only_any_names_match_nothing(pattern, names, at + 1) }
}

proof fn any_names_can_take_more(pattern: [[u8]], names: [[u8]], at: Int, from: Int, to: Int) {
  require 0 <= at < pattern.size, pattern[at] == "**", 0 <= from <= to
  decreases to - from
  claim if names_match(pattern, at, names, to) { names_match(pattern, at, names, from) }

  if from < to { any_names_can_take_more(pattern, names, at, from + 1, to) }
}

proof fn other_parts_take_one_name(
  pattern: [[u8]],
  names: [[u8]],
  from: Int,
  name_at: Int,
  to: Int,
) {
  require 0 <= from <= to <= pattern.size, every i in from..to { pattern[i] != "**" }
  decreases to - from
  claim if names_match(pattern, from, names, name_at) {
    names_match(pattern, to, names, name_at + to - from)
  }

  if from < to {
    other_parts_take_one_name(pattern, names, from + 1, name_at + 1, to)
  }
}

// Any match that gives more names to one `**` could give them to the next one instead.
proof fn later_any_names_will_do(pattern: [[u8]], names: [[u8]], from: Int, name_at: Int, to: Int) {
  require follows_any_names(pattern, from, to), to < pattern.size, pattern[to] == "**", name_at >= 1
  decreases names.size - name_at
  claim if names_match(pattern, from - 1, names, name_at) {
    names_match(pattern, to, names, name_at - 1 + to - from)
  }

  other_parts_take_one_name(pattern, names, from, name_at, to)

  // The later `**` takes the name that the earlier one would have.
  any_names_can_take_more(pattern, names, to, name_at - 1 + to - from, name_at + to - from)
  if name_at < names.size {
    later_any_names_will_do(pattern, names, from, name_at + 1, to)
  }
}

// Once the path has run out, giving more names to a `**` can't help.
proof fn too_few_names_left(pattern: [[u8]], names: [[u8]], from: Int, name_at: Int, to: Int) {
  require follows_any_names(pattern, from, to), name_at + to - from > names.size
  decreases names.size - name_at
  claim not names_match(pattern, from - 1, names, name_at)

  other_parts_take_one_name(pattern, names, from, name_at, to)
  if name_at < names.size { too_few_names_left(pattern, names, from, name_at + 1, to) }
}

spec fn escaped(name: [u8]) -> [u8] {
  if name.size == 0 { return [] }
  if name[0] == '.' or name[0] == '\\' { return ['\\', name[0]] + escaped(name[1..]) }
  [name[0]] + escaped(name[1..])
}

proof fn finding_one_byte(text: [u8], part: [u8]) {
  require part.size == 1
  claim text.find_bytes(part) == text.find(part[0])
}

proof fn replace_goes_by_bytes(first: u8, rest: [u8], part: [u8], by: [u8]) {
  require part.size == 1
  claim ([first] + rest).replace(part, by)
    == (if first == part[0] { by } else { [first] }) + rest.replace(part, by)

  finding_one_byte([first] + rest, part)
}

proof fn replacing_escapes(name: [u8]) {
  decreases name.size
  claim name.replace(`\`, `\\`).replace(".", `\.`) == escaped(name)

  if name.size > 0 {
    spec rest = name[1..].replace(`\`, `\\`)
    replacing_escapes(name[1..])
    replace_goes_by_bytes(name[0], name[1..], `\`, `\\`)
    replace_goes_by_bytes('\\', [name[0]] + rest, ".", `\.`)
  }
}

// Nothing that follows an escaped name can change how it's read.
proof fn escaped_name_reads_back(done: [u8], name: [u8], rest: [u8]) {
  decreases name.size
  claim read_path(done, escaped(name) + rest) == read_path(done + name, rest)

  if name.size > 0 { escaped_name_reads_back(done + [name[0]], name[1..], rest) }
}

proof fn joined_names_read_back(names: [[u8]], spellings: [[u8]], rest: [u8]) {
  require names.size > 0, spellings.size == names.size
  require every at, name in names { spellings[at] == escaped(name) }
  decreases names.size

  spec last = names.size - 1

  claim read_path([], spellings.join(".") + rest) == names[..last] + read_path(names[last], rest)

  escaped_name_reads_back([], names[last], rest)
  if last > 0 {
    joined_names_read_back(names[..last], spellings[..last], ['.'] + spellings[last] + rest)
  }
}

// The pattern's names are these, escaped, and none has a wildcard.
spec fn spells(pattern: [[u8]], names: [[u8]]) -> Bool {
  pattern.size == names.size and every at, name in names {
    pattern[at] == escaped(name) and not has_wildcard(pattern[at])
  }
}

proof fn escaping_one_more(name: [u8], last: u8) {
  decreases name.size
  claim escaped(name + [last])
    == escaped(name) + if last is '.' | '\\' { ['\\', last] } else { [last] }

  if name.size > 0 { escaping_one_more(name[1..], last) }
}

proof fn plain_pattern_reads_as_path(name: [u8], rest: [u8]) {
  require not has_wildcard(escaped(name)), not has_wildcard(rest)
  decreases rest.size
  claim spells(read_pattern(escaped(name), rest), read_path(name, rest))

  if rest.size == 0 { return }
  if rest[0] == '.' {
    plain_pattern_reads_as_path([], rest[1..])
  } else if rest[0] == '\\' and rest.size > 1 and rest[1] is '.' | '\\' {
    escaping_one_more(name, rest[1])
    plain_pattern_reads_as_path(name + [rest[1]], rest[2..])
  } else {
    plain_pattern_reads_as_path(name + [rest[0]], rest[1..])
  }
}

proof fn plain_names_match(pattern: [[u8]], spelled: [[u8]], names: [[u8]], at: Int) {
  require spells(pattern, spelled), 0 <= at <= spelled.size, at <= names.size
  decreases spelled.size - at
  claim names_match(pattern, at, names, at) == (spelled[at..] == names[at..])

  if at < spelled.size and at < names.size {
    escaped_name_reads_back([], spelled[at], [])
    plain_names_match(pattern, spelled, names, at + 1)
  }
}
