// Each block's kind, and how many lines it has.
fn shape(text: Str) -> Text {
  blocks_of(text.lines())
    .map(block => {
      name = match block.kind {
        :heading(found) => "h{found.level}"
        :bullet(_) => "bullet"
        :paragraph => "paragraph"
        :code => "code"
        :comment => "comment"
        :link => "link"
        :rule => "rule"
      }

      "{name}:{block.end - block.start}"
    })
    .join(" ")
}

test "a heading has hashes, an underline, or nothing but a known name" {
  expect shape("## Unreleased\n1.2.0\n=====\nAdded:\n**Compiler**\nWelcome\n#12 is fixed")
    == "h2:1 h1:2 h7:1 h7:1 paragraph:2"
}

test "a bullet has its wrapped lines and all that's nested in it" {
  expect shape("- a\nfixed\n  - b\n\n  ```\n  # 1.2.3\n  ```\n* c\n\nprose\n1. d\n• e")
    == "bullet:7 bullet:1 paragraph:1 bullet:1 bullet:1"
}

test "a release heading ends a bullet, even if it's indented or bare" {
  expect shape("- a\n  ## 1.2.0 - 2024-03-15\n- b\n1.1.0") == "bullet:1 h2:1 bullet:1 h7:1"
}

test "headings in code and comments don't count" {
  expect shape("```\n## 1.2.0\n```\n<!--\n## 1.1.0\n-->\n* * *\n[a]: b")
    == "code:3 comment:3 rule:1 link:1"
}

test "a fence or a comment that's never closed hides nothing" {
  expect shape("{each("```", "<!--")}\n## 1.2.0") == "paragraph:1 h2:1"
}

const samples: List<Text> = [
  "", "## 1.0.0", "Added:", "---", "- a", "  - b", "-", "```", "<!--", "-->", "é", "[a]: b", "**",
]

test "each line that isn't blank is in one block" (choices: List<u8>) {
  lines = choices.map(choice => samples[Int(choice) % samples.size][..])
  blocks = blocks_of(lines)
  for at, line in lines {
    if not line.is_empty() {
      expect blocks.count(block => block.start <= at < block.end) == 1
    }
  }
}
