const helped = Bookmark { was_helped: true }

test "the last to join comes first, and a change keeps each one's place" {
  var shelf = Shelf()
  shelf.adopt("a")
  shelf.mark("b", helped)
  shelf.award("c", :found)
  shelf.mark("d", Bookmark {})
  shelf.mark("a", helped)
  shelf.adopt("a")
  expect shelf.listed() == ["c", "b", "a"]
  expect json.decode<Shelf>(json.encode(shelf)).listed() == ["c", "b", "a"]
}

test "one that was sent leaves when it has nothing to keep, and comes first when it joins again" {
  var shelf = Shelf()
  for code in ["a", "b", "c", "d"] { shelf.mark(code, helped) }
  shelf.mark("a", Bookmark {})
  expect shelf.listed() == ["d", "c", "b"]
  shelf.mark("a", helped)
  expect shelf.listed() == ["a", "d", "c", "b"]
}
