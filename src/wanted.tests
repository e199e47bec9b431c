fn finds(typed: Str, note: Str) -> Bool { has_all(note, words_of(typed)) }

test "a note has to have every word, in any order, even inside a longer one" {
  note = "5 kg boczniaków,\ndostawa rano"
  for typed in ["boczniak", "rano kg", "  staw   5 ", "kg kg", "rano\u{a0}kg", "rano\tkg"] {
    expect finds(typed, note)
  }

  for typed in ["boczniaki", "rano shiitake", "shiitake rano", "5kg", "dostawarano"] {
    expect not finds(typed, note)
  }

  expect not finds("kg", "")
}

test "capitals and Polish marks are ignored, typed or saved" {
  spellings = ["ąćęłńóśźż", "ĄĆĘŁŃÓŚŹŻ", "acelnoszz", "ACELNOSZZ"]
  (typed, note) = (spellings[each(0..4)], spellings[each(0..4)])
  expect finds(typed, note)

  // Some keyboards and documents give a letter and its mark separately.
  expect finds(unicode.nfd(typed), note) and finds(typed, unicode.nfd(note))
}

test "letters that aren't Polish keep their marks in a search, though not their capitals" {
  expect finds("CAFÉ", "Café") and finds("cafe\u{301}", "CAFÉ") and finds("ГРИБИ", "гриби")
  expect not finds("cafe", "café") and not finds("café", "cafe")
}

test "a sign matches only itself" {
  signs = ["%", "％", "*", "＊", "_", ".", "?", "\\", "-", "–", "'", "’", "[", "\{", "\u{ad}"]
  for typed in signs {
    for saved in signs { expect finds("b{typed}k", "b{saved}k") == (typed == saved) }
    expect not finds("b{typed}k", "bok bk boczniak")
  }
}

test "a search has at least two characters apart from spaces, and at most 100 in all" {
  for typed in ["", "k", "   ", " k\u{a0}", "ż", "z\u{307}"] {
    expect length_problem(typed) == :too_short
  }

  for typed in ["kg", "k g", "%*", "ż".repeat(100), "z\u{307}".repeat(100), "kg".pad_end(100)] {
    expect length_problem(typed) is none
  }

  for typed in ["k".repeat(101), "kg".pad_end(101)] { expect length_problem(typed) == :too_long }
}
