// Six readers ask whether a line is in a block of code, and they don't always agree.
import ./category
import ./comments
import ./mistake { Mistake }
import ./nesting
import ./notes { Note }
import ./outline

fn is_accepted(text: Str) -> Bool {
  _ = notes.read(Note { name: "note", origin: "note", text }) catch Mistake(_) { return false }
  true
}

// The readers that take the sample's LINE for code. Each gets a line that it would act on in prose.
fn taken_for_code_by(sample: Str) -> Text {
  text = "fix: A\n\n{sample}"
  indent = sample.cut_text("LINE").0.cut_last('\n').1 else ""
  lines = text.split('\n').map(line => copy line)
  at = lines.find_where(line => line.contains("LINE")) else panic("the sample has one")
  answers = [
    ("note", is_accepted(text.replace("LINE", "removed: B"))),
    ("mark", not category.says_breaking(text.replace("LINE", "refactor!: B"))),
    ("nesting", not nesting.prose_lines(lines).any(line => line.text == "LINE")),
    ("lookalike", is_accepted(text.replace("LINE", "Removed APIs:\n{indent}- B"))),
    ("comment", comments.without(text.replace("LINE", "<!-- B -->")).contains("B")),
    ("outline", outline.blocks_of(text.lines()).any(b => b.kind is :code and b.start < at < b.end)),
  ]

  // A note's second change is never indented, so that reader has nothing to say of such a line.
  answers[if indent.is_empty() { 0 } else { 1 }..]
    .filter(((_, is_code)) => is_code)
    .map(((name, _)) => name)
    .join(" ")
}

test "all of them know a closed fence of backticks" {
  expect taken_for_code_by("```{each("", "toml")}\nLINE\n```")
    == "note mark nesting lookalike comment outline"
  expect taken_for_code_by(each("LINE", "```\nx\n```\nLINE")) == ""
}

test "two of them don't know tildes" {
  expect taken_for_code_by("~~~\nLINE\n~~~") == "nesting lookalike comment outline"
}

test "two of them need the fence to be closed, by the same marks" {
  expect taken_for_code_by("```\nLINE") == "note mark nesting lookalike"
  expect taken_for_code_by("````\n```\nLINE\n```\n````") == "comment outline"
  expect taken_for_code_by("```\n~~~\nLINE\n```") == "note mark comment outline"
}

test "three of them take code within one line for a fence" {
  expect taken_for_code_by("```x```\nLINE\n```y```") == "note mark nesting"
}

test "they allow different things before a fence" {
  expect taken_for_code_by(" ```\nLINE\n ```") == "mark nesting lookalike comment outline"
  expect taken_for_code_by("\t```\nLINE\n\t```") == "nesting lookalike outline"
  expect taken_for_code_by("> ```\nLINE\n> ```") == "mark"
  expect taken_for_code_by("- ```\n  LINE\n  ```") == "mark nesting lookalike comment"
  expect taken_for_code_by("1. ```\n   LINE\n   ```") == "nesting lookalike comment"
  expect taken_for_code_by("- ```\nLINE\n  ```") == "mark nesting lookalike"
}

test "two of them know indented code, which is further in than its list" {
  expect taken_for_code_by(each("    LINE", "- x\n\n      LINE")) == "lookalike comment"
  expect taken_for_code_by(each("x\n    LINE", "- x\n\n    LINE")) == ""
}
