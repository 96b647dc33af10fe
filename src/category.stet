// The kinds of change, and the words that people use for them.
import unicode
import ./code_blocks { Fences }
import ./version { Bump }

// A new section lists them in this order.
pub table Category | title: Str         | bump: Bump {
  breaking         | "Breaking Changes" | :major
  added            | "Added"            | :minor
  changed          | "Changed"          | :minor
  deprecated       | "Deprecated"       | :minor
  removed          | "Removed"          | :major
  fixed            | "Fixed"            | :patch
  security         | "Security"         | :patch
  performance      | "Performance"      | :patch
  documentation    | "Documentation"    | :patch
  reverted         | "Reverted"         | :patch
  other            | "Other"            | :patch
}

const synonyms: List<(Category, Text)> = [
  (:breaking, "breaking,breaking change,breaking changes,incompatible changes"),
  (:added, "add,added,additions,feat,feature,features,new,new feature,new features"),
  (:changed, "change,changed,changes,enhancement,enhancements,improved,improvement,improvements"),
  (:deprecated, "deprecate,deprecated,deprecation,deprecations"),
  (:removed, "removal,removals,remove,removed"),
  (:fixed, "bug fix,bug fixes,bugfix,bugfixes,bugs fixed,fix,fixed,fixes"),
  (:security, "security,security fix,security fixes"),
  (:performance, "perf,performance,performance improvements"),
  (:documentation, "doc,docs,documentation"),
  (:reverted, "revert,reverted,reverts"),
  (:other, "chore,chores,misc,miscellaneous,other,other changes"),
]

// The text's words in lower case, without the punctuation and emoji around them.
pub fn plain_words(text: Str) -> List<Text> {
  var found = List<Text>(), word = ""
  for char in text.lower_ascii().chars {
    if unicode.is_letter(char) or char.is_digit() {
      word.push_char(char)
    } else if not word.is_empty() {
      found.push(replace(edit word, ""))
    }
  }

  if not word.is_empty() { found.push(word) }
  found
}

// The category that a label or a heading names, such as "fix" or "🐛 Bug Fixes".
pub fn named(name: Str) -> Category? {
  // An emoji may be spelled out, as in :bug:.
  plain = plain_words(name).filter(word => not name.contains(":{word}:")).join(" ")
  synonyms.first_where(((_, names)) => names.split(',').has(plain))?.0
}

// The one that counts, of several that a heading or a name gives. A revert stays a revert, since
// it's as serious as what it undoes.
pub fn leading(given: [Category]) -> Category? {
  claim (result is none) == given.is_empty()
  claim if result is some(chosen) and chosen is not :reverted {
    every each in given { not each.bump.is_above(chosen.bump) }
  }

  if given.has(:reverted) and given[0] is not :breaking { return :reverted }
  if given.has(:breaking) { return :breaking }
  given.max_by(each => Int(each.bump))
}

// Whether the text announces a breaking change, as "BREAKING", "**Breaking:**", "(breaking)",
// "a breaking change" and "refactor!:" do. "Line breaking" and "non-breaking" don't.
pub fn says_breaking(text: Str) -> Bool {
  lower = text.lower_ascii().replace("\n", " ")
  var end = 0
  while lower[end..].bytes.find_bytes("breaking") is some(offset) {
    start = end + offset
    end = start + "breaking".size

    // A capital at the start of a line doesn't go on from the line above.
    starts_afresh = text[start] == 'B' and text[..start].trim_end_chars(" ").ends_with("\n")
    (before, after) = (if starts_afresh { "" } else { lower[..start] }, lower[end..])
    if negations.any(word => ends_with_word(before, word)) { continue }
    is_phrase = after.starts_with(" change") or after.starts_with("-change")
    if text[start..end] == "BREAKING" or is_set_apart(before, after) or is_phrase { return true }
  }

  has_marked_type(text)
}

const negations: List<Text> = [
  "non-", "non‐", "non‑", "non ", "non", "not ", "not a ", "no ", "without ", "without any ",
]

// Whether a word between these texts is a label or an aside, and no part of a sentence.
fn is_set_apart(before: Str, after: Str) -> Bool {
  is_label = after.get(0) is ':' | '!' or after.starts_with(" - ")
  is_closed = is_label or after.get(0) is none | ')' | ']' | '*' | '_'
  match before.trim_end().bytes.last() {
    '(' => is_closed or after.starts_with(",")
    none | '[' | '*' | '_' | '.' | 0x80..=0xff => is_closed
    ':' | ']' | ')' | '>' | '-' | '+' => is_label and before.ends_with(" ")
    ',' => after.starts_with(")")
    else => false
  }
}

// Whether a line outside code opens like "build(deps)!:", even if its type isn't a category.
fn has_marked_type(text: Str) -> Bool {
  var fences = Fences(:marked_type)
  for line in text.lines() {
    if fences.next_is_code(line) { continue }
    (head, some(_)) = line.trim_start_chars(code_blocks.list_marks).cut_text("!: ") else continue
    (name, scope) = head.cut('(')
    if scope?.contains("): ") == true { continue }
    if not name.is_empty() and name.bytes.all(byte => byte is 'a'..='z') { return true }
  }

  false
}

fn ends_with_word(text: Str, word: Str) -> Bool {
  text.ends_with(word) and text.get(text.size - word.size - 1) is not 'a'..='z'
}
