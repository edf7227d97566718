import ./samples { awkward_title, lamb_recipe }

test "whichever character of a code is changed, it has no song" {
  code = lamb_recipe(awkward_title, 4).code()
  expect Address.handmade(code).song()?.title == awkward_title
  for at in 0..code.size {
    other = if code[at] == 'a' { "A" } else { "a" }
    expect Address.handmade("{code[..at]}{other}{code[at + 1..]}").song() is none
  }
}
