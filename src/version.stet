// Software versions, such as 2.10.1. Each is kept as one number, so that a range of versions is a
// range of numbers.

const part_limit = 1_000_000
pub const limit = part_limit * part_limit * part_limit

pub type Number = Int where 0 <= it < limit
pub data Version { number: Number }

pub Version is Shown {
  fn text(self) -> Text {
    major = @number / part_limit / part_limit
    "{major}.{@number / part_limit % part_limit}.{@number % part_limit}"
  }
}

pub Version is FromText {
  misfit = "must be a version such as 2.10.1, with up to three parts that are each under 1000000"

  // A part that's left out is 0.
  fn read(text: Str) -> Version? {
    parts = text.split('.').list()
    if parts.size > 3 { return none }

    var number = 0
    for at in 0..3 {
      part = try (parts.get(at) else "0").to_u64()
      if part >= part_limit { return none }
      number = number * part_limit + Int(part)
    }

    Version { number }
  }
}

pub proof fn a_version_reads_back(version: Version) {
  claim Version.read(version.text()) == version
}

test "a version reads back" (version: Version) { expect Version.read("{version}") == version }

test "versions are compared part by part, as numbers" {
  rising = ["0", "1.9", "1.10", "1.10.1", "1.999999.999999", "2", "999999.999999.999999"]
  at = each(1..rising.size)
  expect (try Version.read(rising[at - 1])).number < (try Version.read(rising[at])).number
}

expect Version.read("2") == Version.read("2.0.0")
expect Version.read("1.05") == Version.read("1.5")
expect Version.read(each("", "1.", "1..2", "1.2.3.4", "v1", "-1", "1.2-beta", "1.1000000")) is none
