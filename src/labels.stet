// Reads the label that opens an entry, as in "fix(parser)!: text" or "**Fixed:** text".
import ./category { Category }
import ./verbs
import ./version { Bump }

pub data Label {
  category: Category,
  scope: Text?,
  is_breaking: Bool,
  words: Text,  // what follows the label
}

pub fn Label.bump(self) -> Bump {
  if @is_breaking { :major } else { @category.bump }
}

// The entry's text without its label, but with its scope. A revert keeps its verb, or it would read
// just like what it undoes.
pub fn Label.unlabeled(self) -> Text {
  text = if @scope is some(scope) { "{written_scope(scope)}: {@words}" } else { copy @words }
  if @category is :reverted { verbs.as_revert(text) } else { text }
}

pub fn of(text: Str) -> Label? {
  (head, some(tail)) = text.cut(':') else return none
  is_bold_open = head.starts_with("**") and not head.ends_with("**")
  rest = if is_bold_open { try tail.strip_prefix("**") } else { tail }
  if rest.get(0) is not none | ' ' | '\n' { return none }

  marked = head.trim_chars("*")
  (name, after_name) = marked.trim_suffix("!").cut('(')
  if not name.bytes.all(byte => byte.is_letter() or byte == ' ') { return none }
  Label {
    category: try category.named(name),
    scope: if after_name is some(inside) { try inside.strip_suffix(")") } else { none },
    is_breaking: marked.ends_with("!"),
    words: rest.trim_start(),
  }
}

// A scope opens its entry once the label is gone. Backticks keep it from being read there as a
// label, a verb or a mark, unless it was a breaking mark already.
fn written_scope(scope: Str) -> Text {
  opening = "{scope}: "
  would_count = category.named(scope.cut('(').0) is not none
    or verbs.after_plain_verb(opening, none) is not none
    or category.says_breaking(opening)
  if not would_count or category.says_breaking("({scope})") { return scope }
  "`{scope.trim_chars("`")}`"
}

// Leaves out the scope of "fix(remove): text" or "`remove`: text".
pub fn without_scope(text: Str) -> Text {
  (head, some(tail)) = text.cut(':') else return text
  if tail.is_blank() { return text }
  if head.starts_with("`") and head.ends_with("`") { return tail.trim_start() }
  (name, some(_)) = head.cut('(') else return text
  if name.ends_with(" ") { text } else { "{name}:{tail}" }
}
