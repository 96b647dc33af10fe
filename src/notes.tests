fn summary(name: Str, text: Str) -> Text {
  found = read(Note { name, origin: name, text }) catch e { return e.message }
  "{found.category.name} [{found.tickets.join(" ")}] {found.text}"
}

test "a note's category comes from its label or its name" {
  expect summary("a.md", "fixed: A crash (#3)\n") == "fixed [#3] A crash (#3)"
  expect summary("themes.feature.md", "Themes") == "added [] Themes"
  expect summary("a.md", "Revert #3") == "reverted [] Revert #3"
}

test "a ticket in the name is added to the text" {
  expect summary("12.bugfix.2.md", "A crash from #7") == "fixed [#12] A crash from #7 (#12)"
  expect summary("12.fixed.md", "A crash (#40)") == "fixed [#12 #40] A crash (#40) (#12)"
  expect summary("APP-12.added", "Themes (APP-12)") == "added [APP-12] Themes (APP-12)"
  expect summary("20270106.md", "added: Themes") == "added [] Themes"
}

test "a revert's name gives its target, unless its text does" {
  own = read(Note { name: "20.revert.md", origin: "", text: "#12 was slow" })
  expect own.reverts?.tickets == ["#12"] and own.tickets == ["#20"]
  named = read(Note { name: "12.revert.md", origin: "", text: "Themes were slow" })
  expect named.reverts?.tickets == ["#12"] and named.tickets.is_empty()
}

test "a byte-order mark, CR LF and a bullet are dropped" {
  expect summary("a.md", "\u{feff}\r\n- added: Dark\r\n  themes\r\n") == "added [] Dark\nthemes"
}

test "a note that can't be placed is refused" {
  expect summary("a.md", " \n") == "the note is empty"
  expect summary("a.md", each("fixed:", "revert:")) == "the note has no text after its label"
  expect summary("a.md", each("Remove flicker", "braking: A"))
    .starts_with("the note has no category")
  expect summary("a.md", each("fix: A\nremoved: B", "- fix: A\n- B"))
    .contains("more than one change")
}

test "only some files are notes" {
  expect not is_note_name(each(".gitkeep", "README.md", "a.md~", "a.md.orig"))
  expect is_note_name(each("a.md", "12", "readme.docs.md"))
}

test "a breaking mark in a note's name counts" {
  name = each("5.fixed.breaking.md", "5.fixed!.md")
  expect read(Note { name, origin: name, text: "A" }).bump == :major
}
