fn stable(major: Number, minor: Number, patch: Number) -> Version {
  Version { major, minor, patch }
}

fn candidate(major: Number, minor: Number, patch: Number) -> Version {
  Version { major, minor, patch, label: :numbered(:rc, 1) }
}

test "a bump raises one number and resets those after it" {
  expect "{next([stable(1, 9, 3)], :patch)}" == "1.9.4"
  expect "{next([stable(1, 9, 3)], :minor)}" == "1.10.0"
  expect "{next([stable(1, 9, 3)], :major)}" == "2.0.0"
  expect "{next([stable(0, 4, 2)], :major)}" == "1.0.0"
}

test "the first release counts from 0.0.0" {
  expect "{next([], :patch)}" == "0.0.1"
  expect "{next([], :minor)}" == "0.1.0"
  expect "{next([], :major)}" == "1.0.0"
}

test "a backport at the top doesn't lower the next version" {
  expect "{next([stable(1, 9, 5), stable(2, 0, 0), stable(1, 9, 4)], :patch)}" == "2.0.1"
}

test "a pre-release is finished, unless the changes call for more" {
  expect "{next([candidate(2, 0, 0), stable(1, 4, 0)], each(Bump.all))}" == "2.0.0"
  expect "{next([candidate(1, 5, 0), stable(1, 4, 0)], :patch)}" == "1.5.0"
  expect "{next([candidate(1, 5, 0), stable(1, 4, 0)], :major)}" == "2.0.0"
  expect "{next([candidate(1, 4, 1), stable(1, 4, 0)], :minor)}" == "1.5.0"
  expect "{next([stable(2, 0, 0), candidate(2, 0, 0)], :major)}" == "3.0.0"
}

test "a candidate's numbers stand if they're a large enough step from the highest stable version" {
  expect "{next([candidate(2, 1, 3), stable(1, 4, 0)], each(Bump.all))}" == "2.1.3"
  expect "{next([candidate(1, 5, 1), stable(1, 4, 0)], :minor)}" == "1.5.1"
  expect "{next([candidate(1, 5, 1), stable(1, 4, 0), stable(1, 5, 0)], :minor)}" == "1.6.0"
  expect "{next([candidate(2, 1, 0), stable(1, 4, 0), stable(2, 0, 0)], :major)}" == "3.0.0"
  expect "{next([candidate(1, 1, 0)], :major)}" == "1.1.0"
  expect "{next([candidate(0, 9, 0)], :major)}" == "1.0.0"
}

fn labeled(ending: Str) -> Version { Version { ..stable(1, 5, 0), label: label_of(ending) } }

test "candidates are ordered by their label, and then by their number" {
  endings = ["-alpha.2", "-alpha.10", "-beta.1", "-rc.0", "-rc.9", "-rc.10", ""]
  (first, second) = (each(0..endings.size), each(0..endings.size))
  expect labeled(endings[first]).is_before(labeled(endings[second])) == (first < second)
  expect "{labeled(endings[first])}" == "1.5.0{endings[first]}"
}

test "a name is three plain numbers, with or without a v" (major: u8, minor: u8, patch: u32) {
  expect Named.read("{each("", "v")}{major}.{minor}.{patch}") == Named { major, minor, patch }
}

test "nothing else is a name" {
  part = each("", "00", "01", "+1", "-1", "-0", " 1", "1 ", "1_0", "x", "١", "9223372036854775807")
  expect Named.read(each("{part}.2.3", "v{part}.2.3", "1.{part}.3", "1.2.{part}")) is none
  expect Named.read(each("", "v", "2", "2.0", "2.0.0.0", "2.0.0.", "vv2.0.0", "V2.0.0")) is none
  expect Named.read("2.0.0{each("-rc.1", "rc1", "+5", "\n", "9".repeat(20))}") is none
}
