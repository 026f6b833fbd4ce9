// Which fields a rule or a link's member is about. Both say so by a pattern, its exceptions and a
// kind of component.

import ./paths { Pattern, pattern_names }

pub type Scope { path: Pattern, except: List<Pattern>, kind: Text? }

pub fn Scope.new(path: Str, except: [Text], kind: Text?) -> Scope {
  claim result.is_parsed_from(path, except, kind)

  Scope { path: Pattern.new(path), except: except.map(pattern => Pattern.new(pattern)), kind }
}

// Whether it has the field with these names, on a component of this kind. Its callers' claims
// compare this with what was declared.
pub fn Scope.has(self, names: [Text], kind: Str) -> Bool {
  if @kind is some(wanted) and wanted != kind { return false }
  @path.matches(names) and not @except.any(pattern => pattern.matches(names))
}

pub spec fn Scope.is_parsed_from(self, path: Str, except: [Text], kind: Text?) -> Bool {
  @kind == kind
    and @path.written == pattern_names(path)
    and @except.size == except.size
    and every at, pattern in @except { pattern.written == pattern_names(except[at]) }
}
