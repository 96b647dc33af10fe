// Finds the quotations in a text. They may be nested, and their marks straight or curly.

pub fn with_straight_quotes(text: Str) -> Text { text.replace("“", "\"").replace("”", "\"") }

// Whether the quotation mark at this position is an opening one.
fn opens_quote(text: Str, at: Size) -> Bool { text.get(at - 1) is none | ' ' | '\n' | '(' }

// Splits `"Add a "dark" theme" (#20)` into the quotation and what follows it.
pub fn split_quote(text: Str) -> (Text, Text)? {
  straight = with_straight_quotes(text)
  if not straight.starts_with("\"") { return none }
  var depth = 0
  for at, byte in straight.bytes {
    if byte != '"' { continue }
    depth += if opens_quote(straight, at) { 1 } else { -1 }
    if depth == 0 { return (straight[1..at], straight[at + 1..]) }
  }

  none
}

// Leaves only the marks and line breaks of each quotation. One that's never closed stays.
pub fn without_quotations(text: Str) -> Text {
  straight = with_straight_quotes(text)
  var outside = "", copied = 0, start = 0, depth = 0
  for at, byte in straight.bytes {
    if byte != '"' { continue }
    if depth == 0 { start = at + 1 }
    if opens_quote(straight, at) {
      depth += 1
    } else if depth > 0 {
      depth -= 1
      if depth > 0 { continue }
      outside.add(straight[copied..start] + "\n".repeat(straight[start..at].count("\n")))
      copied = at
    }
  }

  outside + straight[copied..]
}
