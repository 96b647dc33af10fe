test "a comment takes its spaces with it, or its line" {
  expect without(each("a <!-- x --> b", "a <!-- x -->b", "a<!-- x\ny --> <!--> b")) == "a b"
  expect without(each("<!-- x --> a", "<!-- x -->\n\n  <!-- y -->\na", "a <!-- x -->")) == "a"
  expect without("a\n{each("", "  ", "- ")}<!-- x -->\nb") == "a\nb"
  expect without("a\n\n<!-- x -->{each("", "\n<!-- y -->", "\n\n<!-- y -->")}\n\nb") == "a\n\nb"
  expect without("a\n  - <!-- x --> b") == "a\n  - b"
}

test "backticks and fences that aren't closed hide no comment" {
  expect without("a ` b <!-- x -->") == "a ` b"
  expect without("a ` b\n<!-- `x` -->") == "a ` b"
  expect without("a ` b\n\nc <!-- `x` -->") == "a ` b\n\nc"
  expect without("```\na <!-- x -->") == "```\na"
  expect without("- ```\n- a <!-- x -->\n```") == "- ```\n- a\n```"
}

test "a comment that's indented to match its list isn't code" {
  expect without("a\n- b\n  - c\n\n    <!-- x -->\n    d") == "a\n- b\n  - c\n\n    d"
}

test "an opener that's only mentioned doesn't swallow the text up to the next comment" {
  expect without("Allow <!-- in titles\n<!-- x -->") == "Allow <!-- in titles"
}

const pieces: List<Text> = ["<!--", "-->", "<!-- é -->", "\n", "\n\n", " ", "- ", "`", "```", "é"]

test "the comments that are taken out can be put back" (choices: List<u8>) {
  scrambled = choices.map(choice => pieces[Int(choice) % pieces.size]).join("")
  text = scrambled.split('\n').map(line => line.trim_end()).join("\n")
  (shown, found) = split(text)
  expect restored(shown, found) == text
}
