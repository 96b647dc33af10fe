fn heading_of(line: Str) -> Heading {
  hashes = line.bytes.skip(0, "#")
  Heading(line, if hashes == 0 { bare_level } else { hashes })
}

test "a release is known in many styles" {
  heading = heading_of(
    each(
      "## [1.2.0] - 2024-03-15",
      "### [1.2.0](https://example.com/compare/v1.1.0...v1.2.0) (2024-03-15)",
      "# v1.2",
      "## Version 1.2.0 \"Otter\"",
      "## 15.03.2024: 1.2.0",
      "## mylib@1.2.0+build.5",
      "## 1.2.0-2024-03-15",
      "#### 1.2.0 [YANKED]",
      "**1.2.0** (March 15, 2024)",
      "Version 1.2.0, released on 15 March 2024",
    )
  )
  expect heading.meaning() == :release
  expect heading.number?.version == Version { major: 1, minor: 2, patch: 0 }
}

test "a version that looks like a date is told from the heading's date" {
  (line, number) = each(
    ("## [1.2.2024] - 2024-03-15", "1.2.2024"),
    ("## 1.2.1000 (15.3.2024)", "1.2.1000"),
    ("## 2024.03.15 - March 15, 2024", "2024.03.15"),
    ("## 15.03.2024: 1.2.1000", "1.2.1000"),
    ("## 2024-03-15: 1.2.1000", "1.2.1000"),
    ("## 15.3.2024: 1.2.0, yanked on 2024-04-01", "1.2.0"),
  )
  expect heading_of(line).version_text() == number
}

test "a pre-release is told apart" {
  expect heading_of(each("## 2.0.0-rc.1", "## 2.0.0b1")).number?.version.is_prerelease() == true
}

test "a candidate's label is read in just one form" {
  label = each("-rc.12", "-rc.12+build.5", "-rc.12-2024-03-15", "-rc.12 March 15, 2024")
  expect heading_of("## {each("2.0.0", "v2.0")}{label}").number?.version.label == :numbered(:rc, 12)
  other =
    each("rc1", "-rc1", "-rc", "-RC.1", "-rc.01", "-rc.1.2", ".1-rc.1", "-rc.{"9".repeat(20)}")
  expect heading_of("## 2.0.0{other}").number?.version.label == :other(other)
}

test "not every heading with a number is a release" {
  expect heading_of(
    each(
      "### Upgrade to Node 18.0.0",
      "### 2.0 migration",
      "# Foo 2.0.0 changelog",
      "1.2.0 was withdrawn on 2024-03-15",
    )
  ).meaning() == :unknown
}

test "the unreleased section goes by several names" {
  expect heading_of(each("## [Unreleased]", "## Next", "## 1.3.0 (TBD)", "UNRELEASED:")).meaning()
    == :unreleased
}

test "a title is split from its marks" {
  heading = heading_of("### **🐛 Bug Fixes:**")
  expect heading.meaning() == :category(:fixed)
  expect heading.title() == "🐛 Bug Fixes" and heading.marks() == ("### **", ":**")
}

test "a version that can't be counted on from is refused" {
  expect heading_of(
    each("## 9223372036854775807.0.0", "## 1.99999999999999999999.0")
  ) fails TooLarge {}
}
