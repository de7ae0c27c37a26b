import ./constellations { Line }

test "a star is called by its look, then its constellation, then its own name" {
  var book = Notebook {}
  expect book.star_name(17) == "the blazing gold star"
  expect book.star_name(4) == "the brilliant white star"
  book.constellations.add(Constellation { name: "the Heron", lines: [Line { from: 17, to: 4 }] })
  expect book.star_name(17) == "the second star of the Heron"
  book.name_star(17, "Eye")
  book.constellations.rename("the Heron", "the Eel")
  expect book.star_name(17) == "Eye of the Eel"
  expect book.star_name(4) == "the first star of the Eel"
  book.constellations.forget("the Eel")
  expect book.star_name(17) == "Eye"
  book.name_star(17, none)
  expect book.star_name(17) == "the blazing gold star"
}

expect [9, 10, 11, 21, 22, 23, 112].map(ordinal).join(" ") == "ninth 10th 11th 21st 22nd 23rd 112th"

test "a note replaces only one of the same star that reads the same" {
  var book = Notebook {}
  first = Note { star: 17, moment: :rising, degrees: 67.0, whereabouts: :at(:oruma) }
  elsewhere = Note { ..first, whereabouts: :at(:kavu) }
  overhead = Note { ..first, star: 4, moment: :highest }
  neighbor = Note { ..first, star: 18 }
  (nearly, again) = (Note { ..first, degrees: 66.0 }, Note { ..first, degrees: 67.4 })
  for note in [first, elsewhere, overhead, neighbor, nearly, again] { book.add_note(note) }
  expect book.notes == [elsewhere, overhead, neighbor, nearly, again]
  expect book.known_star_ids() == [17, 18]
  expect book.known_stars().map(known => known.id) == [17, 18]
}

test "each bright star has a short description that no other star has, and that gives its color" {
  all = stars.catalog.map(star => Notebook {}.star_name(star.id))
  for star in stars.catalog {
    expect all[star.id].ends_with(" {star.tint.name} star") and all[star.id].size <= 26
    if star.is_bright() { expect all.count(other => other == all[star.id]) == 1 }
  }
}

// White is the commonest color, so its stars use every word.
test "the descriptions are the ones that she has learned" {
  white = stars.catalog.filter(star => star.is_bright() and star.tint == :white)
  learned = """
    blazing dazzling brilliant fierce proud bold keen clear steady lively merry watchful faithful
    patient solemn calm gentle quiet mild soft kindly humble modest shy sleepy wistful secret small
    frail timid weary
    """
  expect white.map(star => description(star.id))
    == learned.words().list().map(word => "the {word} white star")
  expect description(95) == "the bold violet star" and description(96).starts_with("a faint ")
}
