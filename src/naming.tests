import server/store

type Word = office | paper | off | ice

// These all show as one space. Pasting from a document brings the odd ones.
table Gap   | text: Str {
  space     | " "
  spaces    | "  "
  tab       | "\t"
  no_break  | "\u{a0}"
  with_mark | " \u{200e} "
}

// These show as nothing.
table Stray   | text: Str {
  nothing     | ""
  zero_width  | "\u{200b}"
  soft_hyphen | "\u{ad}"
  direction   | "\u{200e}"
}

data Typing { is_upper: Bool, gap: Gap, stray: Stray }

fn typed(words: [Word], typing: Typing) -> Name {
  spelled = words.map(word => "{word.name[..1]}{typing.stray.text}{word.name[1..]}")
  name = spelled.join(typing.gap.text) + typing.stray.text
  if typing.is_upper { name.upper_ascii() } else { name }
}

type Words = List<Word> where 1 <= it.size <= 3

test "a name is refused exactly when it reads the same as another" (
  first: Words,
  other: Words,
  typings: [Typing; 2],
) {
  second = if each(true, false) { first } else { other }
  var names: NameTable = store.Table()
  save(edit names, "a", typed(first, typings[0]))
  if first == second {
    expect save(edit names, "b", typed(second, typings[1])) fails _
  } else {
    save(edit names, "b", typed(second, typings[1]))
  }

  // A row may be given another spelling of its own name.
  save(edit names, "a", typed(first, typings[1]))
  expect names.get("a") == typed(first, typings[1])
}
