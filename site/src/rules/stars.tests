test "the catalog runs from brightest to faintest" {
  for id in 1..star_count {
    expect star(id).id == id and star(id - 1).magnitude <= star(id).magnitude
  }

  expect catalog.count(each => each.is_bright()) == 96
}

test "the catalog is the one that saved notebooks were written under" {
  expect star(0)
    == Star { id: 0, declination: 55.38, ascension: 313.1, magnitude: -196, tint: :blue }
  expect (star(1199).declination, star(1199).ascension) == (-31.94, 176.7)
}
