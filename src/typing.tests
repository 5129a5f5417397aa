// Models and regions as they may be typed into a query, each built along with what it means.

pub table Space | written: Str {
  bare          | "+"
  encoded       | "%20"
  tab           | "%09"
  no_break      | "%C2%A0"
  ideographic   | "%E3%80%80"
}

// A name's visible parts, and the spaces that may lie between them.
pub table Part | written: Str | meaning: Str {
  letters      | "Tab"        | "tab"
  accent       | "%C3%89"     | "é"
  plus         | "%2B"        | "+"
  lower_plus   | "%2b"        | "+"
  percent      | "%252B"      | "%2b"
  separators   | "%26%3D"     | "&="
}

pub table Gap | written: Str | meaning: Str {
  closed      | ""           | ""
  bare        | "+"          | " "
  encoded     | "%20"        | " "
  both        | "+%20"       | "  "
}

pub table Comma | written: Str {
  bare          | ","
  upper         | "%2C"
  lower         | "%2c"
}

pub data Typed { before: [Space?; 2], first: Part, rest: [(Gap, Part)?; 2], after: [Space?; 3] }

fn written_spaces(spaces: [Space?]) -> Text { spaces.filter_map(space => space?.written).join("") }

pub fn Typed.written(self) -> Text {
  rest = @rest.filter_map(next => next.map(((gap, part)) => "{gap.written}{part.written}"))
  "{written_spaces(@before)}{@first.written}{rest.join("")}{written_spaces(@after)}"
}

// It's none if the name may have been meant to end in a plus, or may not.
pub fn Typed.meaning(self) -> Text? {
  if @after.any(space => space is some(:bare)) { return none }
  rest = @rest.filter_map(next => next.map(((gap, part)) => "{gap.meaning}{part.meaning}"))
  "{@first.meaning}{rest.join("")}"
}

// A parameter's own name may be encoded too.
pub fn written_param(name: Str, is_encoded: Bool) -> Text {
  if is_encoded { "%{Int(name[0]).hex(2)}{name[1..]}" } else { name }
}
