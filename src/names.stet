// Sets of models or regions. There's no list of them all, so a set either names its members or
// names what it leaves out.

pub type NameList = List<Text> where it.is_sorted()

// The lists are Frozen, since thousands of a survey's cells may have the same one.
pub type Names = only(Frozen<NameList>) | except(Frozen<NameList>)

pub fn all() -> Names { :except(Frozen.of([])) }

pub fn list_of(names: [Text]) -> NameList {
  claim every name: Text { result.has(name) == names.has(name) }

  var list = names.sorted()
  list.dedup()
  list
}

fn position_of(name: Str, list: NameList) -> Size? {
  claim (result is not none) == list.has(name)

  at = list.partition_point(each => each < name)
  if at < list.size and list[at] == name { at } else { none }
}

fn is_listed(name: Str, list: NameList) -> Bool { position_of(name, list) is not none }

// Makes up a name that isn't in the list.
fn unlisted_name(list: [Text]) -> Text {
  claim not list.has(result)

  var name = "other", number = 1
  while list.has(name) {
    number += 1
    name = "other-{number}"
  }

  name
}

pub spec fn Names.holds(self, name: Text) -> Bool {
  match self {
    :only(list) => list.has(name)
    :except(list) => not list.has(name)
  }
}

pub fn Names.has(self, name: Text) -> Bool {
  claim result == @holds(name)

  match self {
    :only(list) => is_listed(name, list)
    :except(list) => not is_listed(name, list)
  }
}

pub fn Names.listed(self) -> [Text] {
  match self {
    :only(list) | :except(list) => list.value
  }
}

pub fn Names.is_empty(self) -> Bool { self is :only(list) and list.is_empty() }

// A set that lies strictly inside another has a lower rank.
pub fn Names.rank(self) -> (Bool, Int) {
  match self {
    :only(list) => (false, list.size)
    :except(list) => (true, -list.size)
  }
}

pub fn Names.example(self) -> Text {
  require not @is_empty()
  claim @holds(result)

  match self {
    :only(list) => list[0]
    :except(list) => unlisted_name(list)
  }
}

fn is_sublist(part: NameList, whole: NameList) -> Bool {
  claim result == every name in part { whole.has(name) }

  // A family's manuals have much the same list, so a name usually comes right after the last one.
  var next = 0
  for name in part {
    if whole.get(next) != name { next = position_of(name, whole) else return false }
    next += 1
  }

  true
}

fn share_a_name(a: NameList, b: NameList) -> Bool {
  claim result == any name in a { b.has(name) }

  if a.size <= b.size {
    a.any(name => is_listed(name, b))
  } else {
    b.any(name => is_listed(name, a))
  }
}

pub fn Names.overlaps(self, other: Names) -> Bool {
  claim result == any name: Text { @holds(name) and other.holds(name) }

  match (self, other) {
    (:only(mine), :only(theirs)) => share_a_name(mine, theirs)
    (:only(mine), :except(theirs)) => not is_sublist(mine, theirs)
    (:except(mine), :only(theirs)) => not is_sublist(theirs, mine)
    (:except(mine), :except(theirs)) => {
      spec outsider = name_outside(mine, theirs)
      prove @holds(outsider) and other.holds(outsider)
      true
    }
  }
}

pub fn Names.is_inside(self, other: Names) -> Bool {
  claim result == every name: Text {
    if @holds(name) { other.holds(name) }
  }

  match (self, other) {
    (:only(mine), :only(theirs)) => is_sublist(mine, theirs)
    (:only(mine), :except(theirs)) => not share_a_name(mine, theirs)
    (:except(mine), :except(theirs)) => is_sublist(theirs, mine)
    (:except(mine), :only(theirs)) => {
      spec outsider = name_outside(mine, theirs)
      prove @holds(outsider) and not other.holds(outsider)
      false
    }
  }
}

pub fn Names.complement(self) -> Names {
  claim every name: Text { result.holds(name) == not @holds(name) }

  match self {
    :only(list) => :except(list)
    :except(list) => :only(list)
  }
}

pub fn Names.intersection(self, other: Names) -> Names {
  claim every name: Text { result.holds(name) == (@holds(name) and other.holds(name)) }

  // Many areas may each have a part of one product, and those parts can share its list.
  if other.is_inside(self) { return other }
  match (self, other) {
    (:only(mine), _) => :only(Frozen.of(mine.filter(name => other.has(name))))
    (_, :only(theirs)) => :only(Frozen.of(theirs.filter(name => @has(name))))
    (:except(mine), :except(theirs)) => :except(Frozen.of(list_of(mine.value + theirs.value)))
  }
}

pub fn Names.union(self, other: Names) -> Names {
  claim every name: Text { result.holds(name) == (@holds(name) or other.holds(name)) }

  @complement().intersection(other.complement()).complement()
}

// The proofs need to know that names never run out, so these construct one that two lists lack.
spec fn name_outside(a: NameList, b: NameList) -> Text {
  claim not a.has(result) and not b.has(result)

  "{unused_number((a + b).map(name => parsed_int(name) else 0), 0)}"
}

spec fn unused_number(used: [Int], from: Int) -> Int {
  decreases used.size
  claim from <= result <= from + used.size and not used.has(result)

  at = used.find_where(number => number == from) else return from
  unused_number(used.without(at), from + 1)
}

pub spec fn Names.member(self) -> Text {
  claim @is_empty() or @holds(result)

  match self {
    :only(list) => list.first() else ""
    :except(list) => name_outside(list, list)
  }
}
