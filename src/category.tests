test "each category is known by its title and by its name" {
  category = each(Category.all)
  expect named(category.title) == category
  expect named(category.name) == category
}

test "a heading's case and decoration don't matter" {
  expect named(each("FIXED", "🐛 Bug Fixes", ":bug: Bug fixes", "**Fixes:**")) == Category.fixed
  expect named(each("Fixed width", "Compiler", "Новые features", "")) is none
}

test "a breaking change is noticed however it's marked" {
  expect says_breaking(
    each(
      "BREAKING rename the flag",
      "**Breaking:** rename the flag",
      "⚠️ Breaking: rename the flag",
      "Rename the flag (breaking)",
      "[Breaking] Rename the flag",
      "Rename the flag. This is a breaking\nchange.",
      "Keep non-breaking spaces\nBREAKING CHANGE: they were dropped",
      "Tune the piano breaking change",
    )
  )
}

test "other uses of the word aren't marks" {
  expect not says_breaking(
    each(
      "Fix line breaking",
      "Fix line breaking: it was slow",
      "Breaking out of a loop is quicker",
      "A NON-BREAKING change",
      "This is not a breaking change",
    )
  )
}

expect not says_breaking(each("Yahoo!: mend the login", "Mend A\n```\nname!: string\n```"))
