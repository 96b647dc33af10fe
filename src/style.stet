// How a changelog is written, so that a new section can be written the same way. The newest release
// is the model. What it doesn't show comes from older ones, and then from the unreleased section.
import time { Date }
import unicode
import ./category { Category }
import ./changelog { Changelog }
import ./dates
import ./heading { Heading }
import ./links { Base }
import ./outline { Block, Markup }
import ./version { Version }

// How many blank lines there are in each place.
pub data Spacing {
  below_release: Size,
  below_category: Size,
  between_bullets: Size,
  above_category: Size,
  above_release: Size,
}

pub type Style {
  release: Heading,
  date_format: dates.Format,
  categories: List<Heading>,
  underline: u8?,  // for a category's heading, if there's none to follow
  bullet: Text,
  pub readonly spacing: Spacing,
  pub readonly rule: Text?,  // the line that's drawn between releases
}

type Part = release | category | bullet | other

fn part_of(block: Block) -> Part {
  if block.kind is :bullet(_) { return :bullet }
  match block.meaning() {
    some(:release) => :release
    some(:category(_) | :unknown) => :category
    some(:unreleased) | none => :other
  }
}

// The blank lines at the first place where one part follows the other.
fn gap(blocks: [Block], above: Part, below: Part) -> Size? {
  for at in 1..blocks.size {
    (first, second) = (blocks[at - 1], blocks[at])
    if part_of(first) == above and part_of(second) == below and first.end <= second.start {
      return second.start - first.end
    }
  }

  none
}

fn spacing_of(log: Changelog) -> Spacing {
  blocks = log.released
  Spacing {
    below_release: gap(blocks, :release, :category) else gap(blocks, :release, :bullet) else 1,
    below_category: any_gap(log, :category, :bullet) else gap(blocks, :release, :bullet) else 1,
    between_bullets: any_gap(log, :bullet, :bullet) else 0,
    above_category: any_gap(log, :bullet, :category) else 1,
    above_release: gap(blocks, :bullet, :release) else 1,
  }
}

fn any_gap(log: Changelog, above: Part, below: Part) -> Size? {
  gap(log.released, above, below) else gap(log.unreleased, above, below)
}

fn rule_of(log: Changelog) -> Text? {
  second = try log.released.filter(block => part_of(block) is :release).get(1)
  above = try log.released.last_where(block => block.start < second.start)
  if above.kind is :rule { log.lines[above.start] } else { none }
}

// With no release to follow, one is made up from the Unreleased heading.
fn model_release(log: Changelog) -> Heading {
  if log.releases().first() is some(newest) { return newest }
  if log.unreleased.first()?.kind is some(:heading(found)) and found.meaning() is :unreleased {
    (before, after) = found.marks()
    number = if found.title().starts_with("[") { "[0.0.0]" } else { "0.0.0" }
    return made_up("{before}{number} - 2000-01-01{after}", found.level, found.underline)
  }

  made_up("## 0.0.0 - 2000-01-01", 2, none)
}

fn made_up(line: Str, level: Int, underline: u8?) -> Heading {
  Heading(line, level, underline) catch heading.TooLarge(_) { panic("0.0.0 isn't too large") }
}

// The underline for the level below a release's, which a heading of the author's own may show.
fn underline_below(release: Heading, headings: [Heading], markup: Markup) -> u8? {
  if headings.first_where(each => each.level > release.level) is some(own)
      and own.underline is some(mark)
      and (own.has_rst_underline() or release.has_rst_underline()) {
    return mark
  }

  match release.underline {
    some('=') => '-'
    some('-') if markup is :rst => '~'
    some('~') => '^'
    some('^') => '~'
    else => none
  }
}

pub fn of(log: Changelog) -> Style {
  kinds = (log.released + log.unreleased).map(block => block.kind)
  headings = kinds.filter_map(kind => if kind is :heading(found) { found } else { none })
  model = model_release(log)
  Style {
    underline: underline_below(model, headings, Markup.of_file(log.name)),
    release: model,
    date_format: dates.usual_format(log.releases().filter_map(release => release.date)),
    categories: headings.filter(found => found.meaning() is :category(_)),
    bullet: kinds
        .filter_map(kind => if kind is :bullet(prefix) { prefix } else { none })
        .first_where(prefix => prefix.ends_with(" ") or prefix.ends_with("\t"))
      else "- ",
    spacing: spacing_of(log),
    rule: rule_of(log),
  }
}

pub fn underlined(line: Str, underline: u8?) -> List<Text> {
  mark = underline else return [line]
  [line, "{Char(mark)}".repeat(max(line.char_count(), 3))]
}

// What closes the brackets and emphasis that are still open at the end of the text.
fn closers(text: Str) -> Text {
  var open = List<Str>()
  for mark in text.replace("**", "*").replace("__", "_").bytes {
    closer = match mark {
      '(' | ')' => ")"
      '[' | ']' => "]"
      '*' => if text.contains("**") { "**" } else { "*" }
      '_' if text.contains("__") => "__"
      '`' => "`"
      _ => continue
    }

    if open.last() == closer { _ = open.pop() } else { open.push(closer) }
  }

  open.reversed().join("")
}

// Words between the version and the date, such as a code name, were about that one release.
fn is_reusable(between: Str) -> Bool {
  category.plain_words(between).all(word => word is "v" | "version" | "release" | "released" | "on")
}

// The model's line with a new version and date, and without what came after them, such as [YANKED].
fn Style.release_line(self, version: Version, date: Date) -> Text {
  line = @release.line
  number = @release.number else panic("a model release has a version")
  day = @date_format.write(date)
  if @release.date is some(old) and old.end <= number.start {
    between = line[old.end..number.start]
    text = "{line[..old.start]}{day}{if is_reusable(between) { between } else { " - " }}{version}"
    return text + closers(text)
  }

  start = "{line[..number.start]}{version}"
  if @release.date is some(old)
      and old.start >= number.end
      and is_reusable(line[number.end..old.start]) {
    text = "{start}{line[number.end..old.start]}{day}"
    return text + closers(text)
  }

  "{start}{closers(start)} - {day}"
}

pub fn Style.release_heading(self, version: Version, date: Date, base: Base? = none) -> List<Text> {
  var line = @release_line(version, date)
  if @release.address is some(last)
      and @release.version_text() is some(number)
      and links.following(last, number, version) is some(address) {
    line = line.replace_first("]", "]({links.compared_with(base, address, version)})")
  }

  underlined(line, @release.underline)
}

// The file's own name for the category, or else ours in the file's letter case.
pub fn Style.title(self, wanted: Category) -> Text {
  if @categories.first_where(each => each.meaning() == :category(wanted)) is some(found) {
    return found.title()
  }

  model = (@categories.first() else return wanted.title).title()
  if model == unicode.upper(model) { return wanted.title.upper_ascii() }
  if model == unicode.lower(model) { wanted.title.lower_ascii() } else { wanted.title }
}

pub fn Style.category_heading(self, title: Str) -> List<Text> {
  if @categories.first() is some(model) {
    (before, after) = model.marks()
    return underlined("{before}{title}{after}", model.underline)
  }

  if @release.level >= 6 { return ["{title}:"] }
  if @underline is not none { return underlined(title, @underline) }
  ["{"#".repeat(@release.level + 1)} {title}"]
}

// Writes the lines as the bullet with this number, counting from 1.
pub fn Style.bulleted(self, lines: [Text], number: Int) -> List<Text> {
  digits = @bullet.trim().trim_suffix(".").trim_suffix(")")
  prefix = if digits.to_int() is none { @bullet } else { @bullet.replace(digits, "{number}") }
  indent = prefix.char_list().map(char => if char == '\t' { "\t" } else { " " }).join("")
  List.filled_by(lines.size, at => if lines[at].is_empty() {
    ""
  } else {
    "{if at == 0 { prefix } else { indent }}{lines[at]}"
  })
}
