// Tells whether a text opens as a revert does. Each `after_…` returns the words that follow the
// verb.
import ./category { Category }
import ./targets

// If the text is a revert, returns what follows its verb. "Revert button is red" under Fixed isn't.
pub fn after_revert_verb(text: Str, stated: Category?) -> Str? {
  after_dressed_verb(text) else after_plain_verb(text, stated)
}

pub fn after_plain_verb(text: Str, stated: Category?) -> Str? {
  verb_size = text.bytes.find_where(byte => not byte.is_letter()) else return none
  if text[verb_size] is not ' ' | ':' | '\n' { return none }
  rest = text[verb_size..].trim_prefix(":").trim_start()
  is_explicit = text[verb_size] == ':' or targets.opens_with_target(rest)
  match text[..verb_size].lower_ascii() {
    "reverted" => rest
    "revert" | "reverts" if is_explicit or stated is not some(:added | :fixed) => rest
    else => none
  }
}

const spaces = ascii_set(" \n")
const around_verb = ascii_set("*_[]:!")

// Returns the first word, and what follows it.
fn split_word(text: Str) -> (Str, Str) {
  end = text.bytes.find_in(spaces) else text.size
  (text[..end], text[end..].trim_start())
}

// "ui:", "[ui]" or an emoji. "TODO:" is about what hasn't happened yet.
fn is_scope(word: Str) -> Bool {
  if word.trim_chars(around_verb).lower_ascii() is "" | "todo" | "fixme" | "note" { return false }
  word.trim_chars("*").ends_with(":")
    or (word.starts_with("[") and word.ends_with("]"))
    or (word[0] >= 0x80 and category.plain_words(word).is_empty())
}

// The word without any emphasis or scope, in lower case.
fn undressed(word: Str) -> Text { word.trim_chars(around_verb).cut('(').0.lower_ascii() }

// With a scope or emphasis, as in "fix(ui): revert #5" or "**Reverted** #5", it takes a ticket or a
// quotation right after the verb to make a revert.
fn after_dressed_verb(text: Str) -> Str? {
  var rest = text, has_verb = false
  while not (has_verb and targets.opens_with_target(rest)) {
    (word, after) = split_word(rest)
    if undressed(word) is "revert" | "reverts" | "reverted" {
      if has_verb { return none }
      has_verb = true
    } else if not is_scope(word) {
      return none
    }

    rest = after
  }

  rest
}

// "fix: revert sync" reads just like "fix: Revert button is red", and "Revert to polling" like
// "Revert to defaults on error". If the text is such a one, returns what follows its verb.
pub fn after_unclear_verb(text: Str, is_added_or_fixed: Bool) -> Str? {
  var rest = text, has_scope = false
  while undressed(split_word(rest).0) is not "revert" | "reverts" | "reverted" | "reverting" {
    (word, after) = split_word(rest)
    if not is_scope(word) { return none }
    (rest, has_scope) = (after, true)
  }

  (verb, words) = split_word(rest)
  is_labeled = verb.has(':') and after_plain_verb(text, none) is not none
  has_target = targets.opens_with_target(words) or after_dressed_verb(text) is not none
  if is_labeled or has_target or words.is_empty() { return none }
  is_open = is_added_or_fixed or has_scope or split_word(words).0.lower_ascii() == "to"
  if is_open { words } else { none }
}

// Words what follows a "revert:" label so that it reads as a revert under any heading.
pub fn as_revert(text: Str) -> Text {
  if targets.opens_with_target(text) { "Revert {text}" } else { "Revert: {text}" }
}
