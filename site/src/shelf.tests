const helped = Bookmark { was_helped: true }

test "the last to join comes first, and a change keeps each one's place" {
  var shelf = Shelf()
  shelf.adopt("a")
  shelf.mark("b", helped)
  shelf.award("c", :found)
  shelf.mark("d", Bookmark {})
  shelf.mark("a", helped)
  shelf.adopt("a")
  expect shelf.listed() == ["c", "b", "a"]
  expect json.decode<Shelf>(json.encode(shelf)).listed() == ["c", "b", "a"]
}

test "one that was sent leaves when it has nothing to keep, and comes first when it joins again" {
  var shelf = Shelf()
  for code in ["a", "b", "c", "d"] { shelf.mark(code, helped) }
  shelf.mark("a", Bookmark {})
  expect shelf.listed() == ["d", "c", "b"]
  shelf.mark("a", helped)
  expect shelf.listed() == ["a", "d", "c", "b"]
}

fn shelf_of_mine(codes: [Text]) -> Shelf {
  var shelf = Shelf()
  for code in codes { shelf.adopt(code) }

  shelf
}

test "only one of mine with no win, moves or hint can be removed" {
  var shelf = shelf_of_mine(["spare", "won", "moved", "helped"])
  shelf.award("won", :found)
  shelf.mark("moved", Bookmark { moves: [:reverse(0)] })
  shelf.mark("helped", helped)
  shelf.mark("sent", helped)
  for code in ["won", "moved", "helped", "sent", "unknown"] { expect not shelf.remove(code) }
  expect shelf.remove("spare") and not shelf.remove("spare")
  expect shelf.listed() == ["sent", "helped", "moved", "won"]
}

test "removed ones go back to their places in any order, through a save and past a newcomer" {
  var shelf = shelf_of_mine(["a", "b", "c", "d"])
  for code in ["a", "b", "c"] { expect shelf.remove(code) }
  shelf.adopt("e")
  shelf.mark("b", Bookmark {})
  shelf = json.decode<Shelf>(json.encode(shelf))
  expect shelf.listed() == ["e", "d"]
  for code in each("a b c", "c b a", "b a c", "a c b").words() { shelf.restore(code) }
  expect shelf.listed() == ["e", "d", "c", "b", "a"]
}

test "a removed one comes first if it's played or hidden again, and is mine only if it's hidden" {
  var shelf = shelf_of_mine(["a", "b", "c"])
  for code in ["a", "b"] { expect shelf.remove(code) }
  shelf.adopt("b")
  shelf.mark("a", helped)
  expect shelf.listed() == ["a", "b", "c"]
  for code in ["a", "b"] { shelf.mark(code, Bookmark {}) }
  expect shelf.listed() == ["b", "c"]
}
