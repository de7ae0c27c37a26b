import ../sailor
import ./notebook { Note }

test "advice leads from the first star to the open sea, and then stops" {
  var voyage = Voyage(), book = Notebook {}
  expect next(voyage, book, none) == Advice.pick_guide
  expect next(voyage, book, 500) == Advice.pick_guide
  expect next(voyage, book, 4) == Advice.watch_guide
  book.add_note(Note { star: 4, passage: :rising, degrees: 126.5, whereabouts: :at(:oruma) })
  expect next(voyage, book, 4) == Advice.steer
  voyage.steer(126.5)
  expect next(voyage, book, none) == Advice.hoist
  voyage.hoist_sail()
  _ = voyage.advance(10.0, [])
  expect next(voyage, book, none) == Advice.keep_lookout
  _ = voyage.advance(22.0, sailor.with_risings([4, 18, 25, 46]).known_stars())
  expect next(voyage, book, none) == Advice.close_in
  _ = book.add_island(:kavu)
  expect next(voyage, book, none) is none
  expect next(Voyage(port: :kavu), book, none) == Advice.join
  expect next(Voyage(port: :wend), Notebook { found: islands.Island.all }, none) == Advice.go_home
}

test "a sailor who has missed the land isn't told to hold her course" {
  var voyage = Voyage()
  voyage.steer(180.0)
  voyage.hoist_sail()
  _ = voyage.advance(80.0, [])
  expect next(voyage, Notebook {}, none) == Advice.astray
}
