expect Name.read(" X100 Pro ") == Name.read("x100 pro")
expect Name.read("Cafe\u{301}") == Name.read("CAFÉ")
expect Name.read("TÜRKİYE") != Name.read("Türkiye")
expect Name.read(each("", " ", "a,b", "a\nb", "x\u{200B}100")) is none
expect Name.read("é".repeat(100)) is not none and Name.read("é".repeat(101)) is none

// A name in a reply, such as an example device's, has to mean the same when it's sent back.
test "a name reads back as itself" (text: Text) {
  if Name.read(text) is some(name) { expect Name.read("{name}") == name }
}

test "the span of all dates is exactly the calendar" {
  expect time.Date.of(0, 1, 1)?.day_number() == all_dates.from
  expect time.Date.of(9999, 12, 31)?.day_number() == all_dates.before - 1
}

test "a list of names reads back as itself" (texts: List<Text>) {
  keys = texts.filter_map(text => Name.read(text)).map(name => name.key)
  list = CommaList { list: names.list_of(keys + ["x1"]) }
  expect CommaList.read("{list}") == list
}
