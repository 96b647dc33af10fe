import ./helpers { release_day }

fn style_of(text: Str) -> Style { of(changelog.read("log", text)) }

fn next_heading(text: Str) -> Text {
  style_of(text).release_heading(Version { major: 1, minor: 10, patch: 0 }, release_day).join("\n")
}

fn heading_for(wanted: Category, text: Str) -> Text {
  style = style_of(text)
  style.category_heading(style.title(wanted)).join("\n")
}

test "a release's heading is written like the newest one" {
  expect next_heading("## [1.9.0] - 2024-03-15\n# v1.8.0") == "## [1.10.0] - 2027-01-06"
  expect next_heading("# v1.9 (March 15, 2024)") == "# v1.10.0 (January 6, 2027)"
  expect next_heading("1.9.0 / 2024-03-15\n===") == "1.10.0 / 2027-01-06\n==================="
  expect next_heading("## 15.03.2024, Version 1.9.0") == "## 06.01.2027, Version 1.10.0"
  expect next_heading("**1.9.0** (2024-03-15)") == "**1.10.0** (2027-01-06)"
  expect next_heading("## [1.9.0](x/compare/v1.8.0...v1.9.0) (2024-03-15)")
    == "## [1.10.0](x/compare/v1.9.0...v1.10.0) (2027-01-06)"
}

test "it always has a date, and nothing that was about the old release" {
  expect next_heading("## [1.9.0]") == "## [1.10.0] - 2027-01-06"
  expect next_heading("## [1.9.0] - 2024-03-15 [YANKED]") == "## [1.10.0] - 2027-01-06"
  expect next_heading("## 1.9.0-rc.1 (2024-03-15, Otter)") == "## 1.10.0 (2027-01-06)"
  expect next_heading("## 1.9.0 \"Otter\" (2024-03-15)") == "## 1.10.0 - 2027-01-06"
}

test "the first release follows the Unreleased heading" {
  expect next_heading("# [Unreleased]") == "# [1.10.0] - 2027-01-06"
  expect next_heading("") == "## 1.10.0 - 2027-01-06"
}

test "a category has the file's own title and marks" {
  expect heading_for(:fixed, "## 1.1.0\n#### New\n## 1.0.0\n### 🐛 Bug Fixes")
    == "#### 🐛 Bug Fixes"
  expect heading_for(:fixed, "## 1.0.0\n**ADDED:**") == "**FIXED:**"
  expect heading_for(:fixed, "## Unreleased\nAdded:\n## 1.0.0") == "Fixed:"
  expect heading_for(:fixed, "# 1.0.0") == "## Fixed"
  expect heading_for(:fixed, "1.0.0\n=====") == "Fixed\n-----"
}

test "a bullet has the file's marker and indentation" {
  lines: List<Text> = ["A", "", "B"]
  expect style_of("## Unreleased\n- x\n## 1.0.0\n  * x").bulleted(lines, 2)
    == ["  * A", "", "    B"]
  expect style_of("## 1.0.0\n1. x").bulleted(lines, 10) == ["10. A", "", "    B"]
  expect style_of("").bulleted(lines, 1) == ["- A", "", "  B"]
}

test "the blank lines and rules are counted" {
  style = style_of("## 1.1.0\n### Added\n- a\n\n- b\n### Fixed\n- c\n\n\n## 1.0.0")
  expect style.spacing == Spacing {
    below_release: 0,
    below_category: 0,
    between_bullets: 1,
    above_category: 0,
    above_release: 2,
  }

  expect style.rule is none and style_of("## 1.1.0\n\n***\n## 1.0.0").rule == "***"
}
