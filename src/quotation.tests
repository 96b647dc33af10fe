fn is_of(quoted: Str, entry: Str) -> Bool { words_of(quoted).is_of(words_of(entry)) }

fn is_of_part(quoted: Str, entry: Str) -> Bool { words_of(quoted).is_of_part(words_of(entry)) }

test "the tickets after an entry's words are no part of them" {
  expect words_of("feat: Add A (#4);\nFix  B (#1, #2) (#3).")
    == Words { clauses: ["add a", "fix b"], tickets: ["#3", "#1", "#2", "#4"] }
}

test is_of {
  "Themes", "Themes (#40) (#12)"             => true
  "Themes (#40)", "Themes (#40) (#12)"       => true
  "Themes (#12) (#40)", "Themes (#12)"       => true
  "Themes (#41) (#12)", "Themes (#40) (#12)" => false
  "Themes (#1)", "Themes (#2)"               => false
  "Themes", "Themes; Fonts"                  => false
  "", "Themes"                               => false
}

test is_of_part {
  "B", "A; B (#1, #2) (#1, #3)"      => true
  "A (#2)", "A; B (#1, #2) (#1, #3)" => true
  "A (#40)", "A (#40); B (#12)"      => true
  "B; C", "A; B; C; D (#1)"          => true
  "Removed: B", "A; Removed: B (#1)" => true
  "A; C", "A; B; C (#1)"             => false
  "A; B", "A (#1)"                   => false
  "A (#2)", "A; B (#1)"              => false
}

expect wording("feat: Add  dark\nThemes (#12).") == "add dark themes"
