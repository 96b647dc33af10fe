// A heading of the changelog, and what it says.
import ./category { Category }
import ./comments
import ./dates
import ./version { Version }

// The level of a heading that has no # or underline, such as "Added:" or "**1.2.0**".
pub const bare_level = 7

// `line[start..end]` is the version, without any v before it.
pub data Numbered {
  start: Size,
  end: Size,
  version: Version,
  stable_ending: Text?,  // as in 2.0.0.post1, which counts as 2.0.0 but is another release
}

pub type Meaning = unreleased | release | category(Category) | unknown

pub data Heading {
  line: Text,      // without its comments, or the address of its link
  address: Text?,  // as in "## [1.2.0](address)"
  underline: u8?,
  level: Int,
  number: Numbered?,
  date: dates.Found?,
  is_pending: Bool = false,  // Its place in the file makes it the unreleased section's.
}

// A version in a heading is too large to count on from.
pub data TooLarge {}

pub fn Heading.new(written: Str, level: Int, underline: u8? = none) -> Heading {
  shown = comments.without(written)
  var line = copy shown, address: Text? = none
  if shown.cut_text("](") is (before, some(rest)) and rest.cut(')') is (inside, some(after)) {
    (line, address) = ("{before}]{after}", inside)
  }

  date = find_date(line)
  Heading { number: find_version(line, date), line, address, underline, level, date }
}

// Reads a line as if it were a bare heading. A number that's too large for a version only makes it
// prose.
pub fn bare(line: Str) -> Heading? {
  Heading(line, bare_level) catch TooLarge(_) { none }
}

// Whether it has no # marks and no underline.
pub fn Heading.is_bare(self) -> Bool { @level == bare_level }

// 1.2.2024 could be a date, but it's the version if it's the only one before another date. A padded
// 15.03.2024 is still the date, if what follows could be the version.
fn find_date(line: Str) -> dates.Found? {
  first = try dates.find(line)
  second = dates.find(line, from: first.end) else return first
  if not is_dotted(line, first) or find_version(line[..second.start], first) is not none {
    return first
  }

  is_padded = line[first.start..first.end].split('.').any(part => part.starts_with("0"))
  if is_padded and is_dotted(line, second) { first } else { second }
}

fn is_dotted(line: Str, date: dates.Found) -> Bool {
  line.bytes.skip(date.start, version_bytes) >= date.end
}

const version_bytes = ascii_set("0123456789.")
const label_punctuation = ascii_set(".-")
const label_bytes = ascii_set_where(c => c is 'a'..='z' | 'A'..='Z' | '0'..='9' | '.' | '-' | '+')

// Python and Java mark a stable release in these ways.
fn stable_ending_of(label: Str) -> Text? {
  ending = label.cut('+').0
  is_post = ending.strip_prefix(".post") is some(count)
    and not count.is_empty()
    and count.bytes.all(byte => byte.is_digit())
  if is_post or ending is ".Final" | ".RELEASE" { ending } else { none }
}

// Finds the first version, such as 1.2, 1.2.3 or 1.2.3-rc.1, that's no part of the date.
pub fn find_version(line: Str, date: dates.Found? = none) -> Numbered? {
  for start, byte in line.bytes {
    if not byte.is_digit() or line.get(start - 1) is '0'..='9' | '.' { continue }
    if date is some(found) and found.start <= start < found.end { continue }
    digits = line[start..line.bytes.skip(start, version_bytes)].trim_end_chars(".")
    parts = digits.split('.').list()
    if parts.size < 2 or parts.has("") { continue }
    numbers = parts.map(part => parse_number(part))
    limit = if date is some(found) and found.start > start { found.start } else { line.size }
    core_end = start + digits.size
    label = line[
      core_end..line.bytes[..max(limit, core_end)].skip(core_end, label_bytes)
    ].trim_end_chars(label_punctuation)
    stable_ending = if parts.size == 3 { stable_ending_of(label) } else { none }
    is_stable = stable_ending is not none or version.label_of(label) is none

    // A fourth number is part of a pre-release's label, which is then in a form of its own.
    (label_start, end) = (start + parts.first_items(3).join(".").size, core_end + label.size)
    read = Version {
      major: numbers[0],
      minor: numbers[1],
      patch: numbers.get(2) else 0,
      label: if is_stable { none } else { version.label_of(line[label_start..end]) },
    }

    return Numbered { start, end, version: read, stable_ending }
  }

  none
}

// Whether a line starts like "1.4.0" or "**Version 1.4.0", whatever follows that.
pub fn opens_with_version(line: Str) -> Bool {
  number = (find_version(line) catch TooLarge(_) { none }) else return false
  category.plain_words(line[..number.start]).join(" ") is "" | "v" | "version" | "version v"
}

// Whether a line says just what "1.4.0 (2026-11-02)" does.
pub fn is_version_and_date(line: Str) -> Bool {
  found = bare(line) else return false
  found.meaning() is :release and not found.is_lone_version()
}

fn parse_number(digits: Str) -> version.Number {
  number = digits.to_int() else fail TooLarge {}
  if number == Int.max_value() { fail TooLarge {} }
  number
}

const decoration = ascii_set("#*_: \t")

// The heading's words, without the marks around them.
pub fn Heading.title(self) -> Str { @line.trim_chars(decoration) }

// The marks before the title and after it, such as "**" and ":**".
pub fn Heading.marks(self) -> (Str, Str) {
  start = @line.bytes.skip(0, decoration)
  (@line[..start], @line[start + @title().size..])
}

const unreleased_titles: List<Text> = [
  "in development", "next", "next release", "next version", "not yet released", "pending",
  "pending changes", "unreleased", "unreleased changes", "upcoming", "upcoming changes",
  "upcoming release", "vnext",
]

fn Heading.is_unreleased(self) -> Bool {
  words = category.plain_words(@line)
  if unreleased_titles.has(words.join(" ")) { return true }
  if @is_bare() { return false }
  number = @number else return words.has("unreleased")
  if @date is not none { return @own_words().join(" ") == "unreleased" }

  // The version was penciled in, and a remark or a blank stands where its date will go.
  remark = @line[number.end..]
  words.has("unreleased")
    or words.any(word => word is "tba" | "tbd" | "xx" | "yyyy")
    or remark.contains("??")
    or unreleased_titles.has(category.plain_words(remark).join(" "))
}

fn other_words(text: Str) -> List<Text> {
  category.plain_words(text).filter(word => word is not "v" | "version" | "release" | "yanked")
}

// What the heading says besides its version and its date.
fn Heading.own_words(self) -> List<Text> {
  undated = match @date {
    some(date) => "{@line[..date.start]} {@line[date.end..]}"
    none => copy @line
  }

  other_words(if @version_text() is some(number) { undated.replace(number, " ") } else { undated })
}

// The ", gone on " of "Deprecated in 1.3.0, gone on 2027-06-01" is prose, and a code name isn't.
fn is_prose(text: Str) -> Bool {
  text.words().any(word => word[0] is 'a'..='z' and word is not "release" | "released" | "on")
}

// "## Foo 1.2.0" is a release. "### Upgrade to Node 18.0.0" and "# Foo 2.0 changelog" aren't.
fn Heading.is_release(self) -> Bool {
  number = @number else return @date is not none and @level <= 2
  (before, after) = (other_words(@line[..number.start]), other_words(@line[number.end..]))
  if @date is some(date) {
    if not @is_bare() {
      between = @line[number.end..max(date.start, number.end)]
      return @level <= 2 or before.is_empty() or not is_prose(between)
    }

    // A line of prose can have a version and a date too, but it has more words.
    return @own_words().all(word => word is "released" | "on")
  }

  if before.is_empty() and (after.is_empty() or dates.is_month(after)) {
    return not @line.ends_with(".")
  }

  is_named_version = before.size == 1 and @line[number.start..number.end].count(".") >= 2
  @level <= 2 and (before.is_empty() or is_named_version) and not (before + after).has("changelog")
}

pub fn Heading.meaning(self) -> Meaning {
  if @is_pending or @is_unreleased() { return :unreleased }
  if @is_release() { return :release }
  if category.named(@line) is some(named) { :category(named) } else { :unknown }
}

// The words before the version, such as a product's name.
fn Heading.name(self) -> List<Text> { other_words(@line[..@number?.start else 0]) }

// Whether all that it says is a number such as v2 or 1.2.2024, which isn't read as a version.
fn Heading.is_only_a_number(self) -> Bool {
  match @own_words() {
    [] => @date is some(date) and is_dotted(@line, date)
    [word] => word.trim_prefix("v").parse_digits(10) is some(number) and number < 1000
    else => false
  }
}

// Whether it's only a version, with no # marks or underline, as the end of a sentence could be.
pub fn Heading.is_lone_version(self) -> Bool {
  @is_bare() and @number is not none and @date is none and @own_words().is_empty()
}

// Whether it's underlined in a way that Markdown doesn't have.
pub fn Heading.has_rst_underline(self) -> Bool { @underline is some('~' | '^') }

fn Heading.is_file_title(self) -> Bool { @level == 1 and @own_words().has("changelog") }

const development_endings: List<Text> = ["-dev", "-wip", "-SNAPSHOT", ".dev0"]

// Whether it has a version such as 1.5.0-dev, and no sign that this was ever published.
pub fn Heading.is_development(self) -> Bool {
  number = @version_text() else return false
  development_endings.any(ending => number.ends_with(ending))
    and @date is none
    and not dates.may_hold_date(@own_words())
    and not category.plain_words(@line).has("yanked")
    and not @is_file_title()
}

// A line with more words of its own than this is a sentence.
const max_title_words = 6

// Whether this could be the heading of a newer release than these, though it doesn't read as one.
// Beside "## 1.2.0", "### 1.3.0 Otter" and "## My Lib 1.3.0" could, and "### Node 18.0.0" couldn't.
pub fn Heading.may_be_release(self, known: [Heading]) -> Bool {
  number = @number else return not @is_bare() and @is_only_a_number()
  if @meaning() is not :unknown or @is_file_title() { return false }
  if @is_bare() and (@own_words().size > max_title_words or @line.ends_with(".")) { return false }

  newest = known.first() else return true
  is_alike = @name() == newest.name() or (@level == newest.level and not @is_bare())
  is_alike
    and not known.any(
      release => release.number is some(other)
        and (other.version, other.stable_ending) == (number.version, number.stable_ending)
    )
}

pub fn Heading.is_prerelease(self) -> Bool { @number?.version.is_prerelease() == true }

// The version as it's written.
pub fn Heading.version_text(self) -> Str? {
  number = try @number
  @line[number.start..number.end]
}
