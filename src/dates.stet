// Finds the date in a heading, and writes another date the same way.
import time { Date }

type Field =
  | year
  | month_number(width: Int)
  | month_name(is_short: Bool)
  | day(width: Int)
  | ordinal_day

// Three fields, and what stands between them.
pub type Format { fields: [Field; 3], gaps: (Text, Text) }

pub const iso = Format { fields: [:year, :month_number(2), :day(2)], gaps: ("-", "-") }

// `text[start..end]` is the date. Not every date shows its format: 01/02/2024 may have its day or
// its month first, and May is a short name and a long one.
pub data Found { start: Size, end: Size, format: Format, is_certain: Bool }

pub fn Format.write(self, date: Date) -> Text {
  parts = @fields.map(field => write_field(field, date))
  "{parts[0]}{@gaps.0}{parts[1]}{@gaps.1}{parts[2]}"
}

fn write_field(field: Field, date: Date) -> Text {
  match field {
    :year => date.year.zero_pad(4)
    :month_number(width) => date.month.zero_pad(width)
    :month_name(true) => time.month_names[date.month - 1][..3]
    :month_name(false) => time.month_names[date.month - 1]
    :day(width) => date.day.zero_pad(width)
    :ordinal_day => "{date.day}{ordinal_ending(date.day)}"
  }
}

table ordinal_ending(day: Int) -> Str {
  1 or 21 or 31 => "st"
  2 or 22       => "nd"
  3 or 23       => "rd"
  else          => "th"
}

fn is_year(word: Str) -> Bool { word.size == 4 and word.parse_digits(10) is not none }

fn is_up_to(word: Str, highest: Int) -> Bool {
  word.size <= 2 and word.parse_digits(10) is some(number) and 1 <= number <= highest
}

fn as_month_name(word: Str) -> Field? {
  if time.month_names.any(name => name.equals_no_case_ascii(word)) { return :month_name(false) }
  is_short = word == "Sept" or time.month_names.any(name => name[..3].equals_no_case_ascii(word))
  if is_short { :month_name(true) } else { none }
}

// Whether the words are just a month and its year, as in "March 2024".
pub fn is_month(words: [Text]) -> Bool {
  words.size == 2 and as_month_name(words[0]) is not none and is_year(words[1])
}

// Whether the words may have a date that isn't found here, as "15 mars 2024" and "3/15/24" do.
pub fn may_hold_date(words: [Text]) -> Bool {
  words.any(word => is_year(word) and word.starts_with("20"))
    or words.count(word => word.parse_digits(10) is not none) >= 3
}

fn as_day(word: Str) -> Field? {
  if is_up_to(word, 31) {
    return :day(if word.starts_with("0") { 2 } else { 1 })
  }

  ending = word.last_bytes(2)
  is_ordinal = ending is "st" | "nd" | "rd" | "th" and is_up_to(word.trim_suffix(ending), 31)
  if is_ordinal { :ordinal_day } else { none }
}

// Returns the format of a date such as "January 5, 2024" or "5 Jan 2024".
fn worded_format(words: [Str; 3], gaps: (Text, Text)) -> (Format, Bool)? {
  is_gap = [gaps.0, gaps.1].all(gap => gap is " " | ", " | ". " | "-")
  if not is_gap or not is_year(words[2]) { return none }
  is_certain = not words.has("May")
  if as_month_name(words[0]) is some(month) {
    return (Format { fields: [month, try as_day(words[1]), :year], gaps }, is_certain)
  }

  (Format { fields: [try as_day(words[0]), try as_month_name(words[1]), :year], gaps }, is_certain)
}

// Returns the format of a date such as 2024-01-05 or 5.1.2024.
fn numeric_format(words: [Str; 3], gaps: (Text, Text)) -> (Format, Bool)? {
  if gaps.0 != gaps.1 or gaps.0 is not "-" | "/" | "." { return none }
  width = if words.any(word => word.size == 1) { 1 } else { 2 }
  (month, day) = (Field.month_number(width), Field.day(width))
  if is_year(words[0]) and is_up_to(words[1], 12) and is_up_to(words[2], 31) {
    return (Format { fields: [:year, month, day], gaps }, true)
  }

  if not is_year(words[2]) { return none }
  may_be_day_first = is_up_to(words[0], 31) and is_up_to(words[1], 12)
  may_be_month_first = is_up_to(words[0], 12) and is_up_to(words[1], 31) and gaps.0 != "."
  match (may_be_day_first, may_be_month_first) {
    (true, false) => (Format { fields: [day, month, :year], gaps }, true)
    (false, true) => (Format { fields: [month, day, :year], gaps }, true)
    (true, true) => (iso, false)  // A guess could be read as the wrong day.
    (false, false) => none
  }
}

const word_bytes = ascii_set_where(c => c is 'a'..='z' | 'A'..='Z' | '0'..='9')

fn word_spans(text: Str) -> List<(Size, Size)> {
  var spans = List<(Size, Size)>(), end = 0
  while text.bytes[end..].find_in(word_bytes) is some(offset) {
    start = end + offset
    end = text.bytes.skip(start, word_bytes)
    spans.push((start, end))
  }

  spans
}

// Finds the first date that starts at `from` or later.
pub fn find(text: Str, from: Size = 0) -> Found? {
  spans = word_spans(text)
  for at in 2..spans.size {
    (first, second, third) = (spans[at - 2], spans[at - 1], spans[at])
    if first.0 < from { continue }

    // The 3 of "1.2.3 May 2024" isn't a day.
    if text.get(first.0 - 1) == '.' { continue }
    words = [text[first.0..first.1], text[second.0..second.1], text[third.0..third.1]]
    gaps: (Text, Text) = (text[first.1..second.0], text[second.1..third.0])
    (format, is_certain) =
      (numeric_format(words, gaps) else worded_format(words, gaps)) else continue
    return Found { start: first.0, end: third.1, format, is_certain }
  }

  none
}

// The format for a new heading, given the dates of the old ones from newest to oldest.
pub fn usual_format(dates: [Found]) -> Format {
  (dates.first_where(date => date.is_certain) else dates.first())?.format else iso
}
