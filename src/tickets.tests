fn about(text: Str) -> Text { subjects(text).join(" ") }

test "an entry is about the tickets in its last parentheses" {
  expect about("Fix a regression from #7 (#12)") == "#12"
  expect about("Add themes (#40) (#12)") == "#12 #40"
  expect about("Fix themes (#40) as in #7 (#12)") == "#12"
  expect about("Add themes (APP-12, #13).") == "APP-12 #13"
  expect about("Add themes ([#12](https://example.com/12), [#13](https://example.com/13))")
    == "#12 #13"
}

test "or else about those that it opens with, or its first number" {
  expect about("APP-12: undo #7") == "APP-12"
  expect about("[APP-12] Add themes") == "APP-12"
  expect about("Add themes [APP-12]") == "APP-12"
  expect about("Add thèmes, closes #12, but not #13") == "#12"
}

test "what only looks like a ticket isn't one" {
  expect about(
    each(
      "Read more encodings (UTF-8)",
      "Support GPT-4",
      "GPT-4 is supported",
      "Escape names (CVE-2024-1234)",
      "Use `#333` for text",
      "Use #33f for text",
      "Work around other/repo#12",
      "See https://example.com/#12",
      "",
    )
  ) == ""
}

test "a leading list ends at the first other word" {
  expect leading("#1, #2 and APP-3, which broke #4").join(" ") == "#1 #2 APP-3"
  expect leading("themes (#1)").is_empty()
}

test "a reference is split from the end of a sentence" {
  expect split_reference("Add themes (#12).") == ("Add themes", "(#12)")
  expect split_reference("Add themes. ([#12](url))") == ("Add themes", "([#12](url))")
  expect split_reference("Add themes (at last)") == ("Add themes (at last)", "")
  expect split_reference("See [themes](#12)") == ("See [themes](#12)", "")
}

const pieces: List<Text> = ["#1", "AB-2", "(#3)", " (", ")", "[", "](", "`", ", ", "é", ":", "."]

test "any text can be searched" (choices: List<u8>) {
  text = choices.map(choice => pieces[Int(choice) % pieces.size]).join("")
  for ticket in subjects(text) { expect is_ticket(ticket) and text.contains(ticket) }
  expect text.starts_with(split_reference(text).0)
}

expect about("Fix a crash that came with #7 (closes #5)") == "#5"

test "a ticket in passing never beats the one in parentheses" {
  sentence = each("Fix A", "Fix A from #7", "Undo #7 for A", "Fix A [AB-7]")
  word = each("", "closes ", "Fixes ", "resolves ", "fixes: ", "issue ", "PR ")
  ticket = each("#5", "AB-5")
  expect about("{sentence} ({word}{each(copy ticket, "[{ticket}](url)")}){each("", ".")}") == ticket
}
