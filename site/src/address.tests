import test_tabs { css, open_tab, wait }
import ./helpers {
  all_that_is_saved, follow_hint, heading, make_move, moves_line, open_with_saved, prompt,
  saved_wins, solve_first_puzzle, tune_to_find, win_handmade,
}
import ./listening { SilentSpeaker, tone_count }
import ./samples { awkward_title, lamb, lamb_recipe, link_to }
import ./speaker { Speaker }

with test_tabs, Speaker = SilentSpeaker {}

test "a link opens its puzzle, with its title and no number, and saves nothing" {
  link = link_to(lamb_recipe(awkward_title, 4))
  tab = open_tab(link)
  expect heading(tab) == awkward_title and tune_to_find(tab) == lamb and tab.address() == link
  expect moves_line(tab) == "0 moves · par 4" and all_that_is_saved(tab).is_empty()
  win_handmade(tab)
  expect prompt(tab) == "There it is. Found in 4 moves, the fewest possible."
  expect saved_wins(tab) is none
}

test "each link has its own moves and hint, even with the same tune and title" {
  (first, second) = (link_to(lamb_recipe("A", 2)), link_to(lamb_recipe("A", 3)))
  tab = open_tab(first)
  tab.click("Hint")
  tab.visit(second)
  make_move(tab, :reverse(0))
  tab.visit("/?puzzle=1")
  expect moves_line(tab) == "0 moves · par 1"
  tab.visit(first)
  expect moves_line(tab) == "0 moves · par 2"
  win_handmade(tab)
  expect prompt(tab) == "There it is. Found in 2 moves, with help."
  tab.visit(second)
  expect moves_line(tab) == "1 move · par 3"
  tab.click("Start over")
  win_handmade(tab)
  expect prompt(tab) == "There it is. Found in 3 moves, the fewest possible."
}

test "after a handmade puzzle, the next is the first numbered one that's unsolved" {
  tab = open_with_saved(link_to(lamb_recipe("A", 1)), [
    ("progress", `{"medals":[[1,"found"],[3,"found"]]}`),
  ])
  follow_hint(tab)
  tab.click("Next puzzle")
  expect heading(tab) == "No. 2 Skipping Stones" and tab.address() == "/?puzzle=2"
}

test "a link that's damaged or forged says so, offers the list, and changes nothing that's saved" {
  honest = lamb_recipe(awkward_title, 4)
  link = link_to(honest)
  tab = open_tab("/")
  solve_first_puzzle(tab)
  tab.visit(link)
  make_move(tab, :reverse(0))
  saved = all_that_is_saved(tab)
  changed = ["A", "#", "&", "%", "%ff", "+", "é"].map(it => "{link[..30]}{it}{link[31..]}")
  forged = [link_to(Recipe { ..honest, par: 3 }), link_to(Recipe { ..honest, title: "" })]
  for damaged in changed + forged + [link[..link.size - 1], "/?handmade="] {
    tab.visit(damaged)
    expect tab.is_visible("This link is damaged") and tab.count(css("#wheel")) == 0
  }

  tones = tone_count()
  for key in "a a a a h p t".words() { tab.press(key) }
  wait(1s)
  tab.reload()
  tab.click("See the list of puzzles")
  expect all_that_is_saved(tab) == saved and tone_count() == tones
  expect tab.count(css(".tile[aria-current=true]")) == 0
  tab.click("The Ferry")
  expect heading(tab) == "No. 3 The Ferry" and tab.address() == "/?puzzle=3"
}

test "whichever character of a code is changed, it has no song" {
  code = lamb_recipe(awkward_title, 4).code()
  expect Address.handmade(code).song()?.title == awkward_title
  for at in 0..code.size {
    other = if code[at] == 'a' { "A" } else { "a" }
    expect Address.handmade("{code[..at]}{other}{code[at + 1..]}").song() is none
  }
}

test "a bad number is a damaged link, which opens nothing, saves nothing and keeps its address" {
  set_time_limit(120s)
  address =
    "/?puzzle={each("500.", "100000", "0", "-3", "two", "", "99999999999999999999", "5%ff&x=1")}"
  tab = open_tab(address)
  for _ in 0..2 {
    expect tab.is_visible("This link is damaged") and tab.count(css("#wheel")) == 0
    for key in "a a a a h ctrl+z".words() { tab.press(key) }
    expect tab.address() == address and all_that_is_saved(tab).is_empty()
    tab.reload()
  }

  tab.click("See the list of puzzles")
  expect tab.count(css(".tile[aria-current=true]")) == 0
  tab.click("Little Lamb")
  expect heading(tab) == "No. 1 Little Lamb" and tab.address() == "/?puzzle=1"
}

test "a damaged handmade link keeps its address too" {
  tab = open_tab("/?handmade=AQ&EE")
  expect tab.is_visible("This link is damaged") and tab.address() == "/?handmade=AQ&EE"
}

test "a good number opens its puzzle, whatever else the address has" {
  (query, wanted) = each(
    ("puzzle=99999", "No. 99999 Swallows by the Shore"),
    ("puzzle=0500", "No. 500 Swallows on the Hill"),
    ("puzzle=500&utm_source=x", "No. 500 Swallows on the Hill"),
  )

  expect heading(open_tab("/?{query}")) == wanted
}

test "an address that names no puzzle opens the first unsolved one" {
  address = each("/", "/?utm_source=x")
  tab = open_tab(address)
  expect heading(tab) == "No. 1 Little Lamb"
  solve_first_puzzle(tab)
  tab.visit(address)
  expect heading(tab) == "No. 2 Skipping Stones"
}
