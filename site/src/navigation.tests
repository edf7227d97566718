import test_tabs { css, open_tab, wait }
import ./helpers {
  all_that_is_saved, follow_hint, heading, hide_as, low_notes, make_move, moves_line, notes_of,
  open_with_saved, prompt, saved_wins, solve_first_puzzle, tune_to_find, win_handmade, wins_of,
  write_tune,
}
import ./listening { SilentSpeaker, bars_played, tone_count }
import ./samples { awkward_title, heron_code, lamb, lamb_recipe, link_to, route_of_puzzle }
import ./speaker { Speaker }

with test_tabs, Speaker = SilentSpeaker {}

test "an address that names no puzzle opens the first unsolved one" {
  address = each("/", "/?utm_source=x")
  tab = open_tab(address)
  expect heading(tab) == "No. 1 Little Lamb"
  solve_first_puzzle(tab)
  tab.visit(address)
  expect heading(tab) == "No. 2 Skipping Stones"
}

test "someone who has finished the songbook comes back to a composed puzzle, with its address" {
  tab = open_with_saved("/", [("progress", wins_of(List.filled_by(12, index => index + 1)))])
  expect heading(tab).starts_with("No. 13 ") and tab.address() == "/?puzzle=13"
}

test "a good number opens its puzzle, whatever else the address has" {
  (query, wanted) = each(
    ("puzzle=99999", "No. 99999 Swallows by the Shore"),
    ("puzzle=0500", "No. 500 Swallows on the Hill"),
    ("puzzle=500&utm_source=x", "No. 500 Swallows on the Hill"),
  )

  expect heading(open_tab("/?{query}")) == wanted
}

test "an address that was shared opens the puzzle that it always has" {
  tab = open_tab("/?puzzle=500")
  expect heading(tab) == "No. 500 Swallows on the Hill"
  expect tab.texts(css(".roll text")).join("") == "123245312323"
  expect low_notes(tab) == "122451323233" and notes_of(tab, "Outer fragment 1") == "1 2 12 9"
}

test "a composed puzzle's address gives someone else the same puzzle" {
  tab = open_tab("/")
  tab.click("Puzzles")
  tab.click("Compose a new one")
  friend = open_tab(tab.address(), browser: "friend")
  expect friend.has_text(css(".intro"), "The page composed this one.")
  expect heading(friend) == heading(tab) and friend.texts(css(".note")) == tab.texts(css(".note"))
}

test "a link opens its puzzle, with its title and no number, and saves nothing" {
  link = link_to(lamb_recipe(awkward_title, 4))
  tab = open_tab(link)
  expect heading(tab) == awkward_title and tune_to_find(tab) == lamb and tab.address() == link
  expect moves_line(tab) == "0 moves · par 4" and all_that_is_saved(tab).is_empty()
  win_handmade(tab)
  expect prompt(tab) == "There it is. Found in 4 moves, the fewest possible."
  expect saved_wins(tab) is none
}

test "a code comes before a number, even if it's damaged" {
  address = "/?puzzle=500&handmade={heron_code}"
  tab = open_tab(address)
  expect heading(tab) == "Heron" and moves_line(tab) == "0 moves · par 1"
  expect tab.address() == "/?handmade={heron_code}"
  cut_short = address[..address.size - 1]
  tab.visit(cut_short)
  expect tab.is_visible("This link is damaged") and tab.count(css("#wheel")) == 0
  expect tab.address() == cut_short
}

test "the next puzzle starts afresh, and plays its tune" {
  tab = open_tab("/")
  expect not tab.is_visible("Next puzzle")
  solve_first_puzzle(tab)
  tab.press_in("Outer fragment 4", "enter")
  wait(2500ms)
  before = tone_count()
  tab.click("Next puzzle")
  wait(1s)
  expect bars_played(from: before) == [3, 4, 5, 4, 3]
  expect heading(tab) == "No. 2 Skipping Stones" and tab.address() == "/?puzzle=2"
  expect moves_line(tab) == "0 moves · par 1" and tab.count(css(".fragment")) == 6
  expect tab.is_disabled("Undo") and tab.is_disabled("Reverse")
}

test "the next puzzle follows on past the songbook, and comes round after the last number" {
  (chosen, next) = each((12, "No. 13 Egrets by the Shore"), (99_999, "No. 1 Little Lamb"))
  tab = open_tab("/?puzzle={chosen}")
  for move in route_of_puzzle(chosen) { make_move(tab, move) }

  tab.click("Next puzzle")
  expect heading(tab) == next
}

test "after a handmade puzzle, the next is the first numbered one that's unsolved" {
  tab = open_with_saved(link_to(lamb_recipe("A", 1)), [
    ("progress", `{"medals":[[1,"found"],[3,"found"]]}`),
  ])
  follow_hint(tab)
  tab.click("Next puzzle")
  expect heading(tab) == "No. 2 Skipping Stones" and tab.address() == "/?puzzle=2"
}

test "a link that's damaged or forged says so, offers the list, and changes nothing that's saved" {
  honest = lamb_recipe(awkward_title, 4)
  link = link_to(honest)
  tab = open_tab("/")
  solve_first_puzzle(tab)
  tab.visit(link)
  make_move(tab, :reverse(0))
  saved = all_that_is_saved(tab)
  changed = ["A", "#", "&", "%", "%ff", "+", "é"].map(it => "{link[..30]}{it}{link[31..]}")
  forged = [link_to(Recipe { ..honest, par: 3 }), link_to(Recipe { ..honest, title: "" })]
  for damaged in changed + forged + [link[..link.size - 1], "/?handmade="] {
    tab.visit(damaged)
    expect tab.is_visible("This link is damaged") and tab.count(css("#wheel")) == 0
  }

  tones = tone_count()
  for key in "a a a a h p t".words() { tab.press(key) }
  wait(1s)
  tab.reload()
  tab.click("See the list of puzzles")
  expect all_that_is_saved(tab) == saved and tone_count() == tones
  expect tab.count(css(".tile[aria-current=true]")) == 0
  tab.click("The Ferry")
  expect heading(tab) == "No. 3 The Ferry" and tab.address() == "/?puzzle=3"
}

test "a damaged handmade link keeps its address too" {
  tab = open_tab("/?handmade=AQ&EE")
  expect tab.is_visible("This link is damaged") and tab.address() == "/?handmade=AQ&EE"
}

test "a bad number is a damaged link, which opens nothing, saves nothing and keeps its address" {
  set_time_limit(120s)
  address =
    "/?puzzle={each("500.", "100000", "0", "-3", "two", "", "99999999999999999999", "5%ff&x=1")}"
  tab = open_tab(address)
  for _ in 0..2 {
    expect tab.is_visible("This link is damaged") and tab.count(css("#wheel")) == 0
    for key in "a a a a h ctrl+z".words() { tab.press(key) }
    expect tab.address() == address and all_that_is_saved(tab).is_empty()
    tab.reload()
  }

  tab.click("See the list of puzzles")
  expect tab.count(css(".tile[aria-current=true]")) == 0
  tab.click("Little Lamb")
  expect heading(tab) == "No. 1 Little Lamb" and tab.address() == "/?puzzle=1"
}

test "only digits count as a number, and a bare ?puzzle has none" {
  address = each("/?puzzle", "/?puzzle=%2B5", "/?puzzle=5.0")
  tab = open_tab(address)
  expect tab.is_visible("This link is damaged") and tab.address() == address
  expect all_that_is_saved(tab).is_empty()
}

test "a tune can be written, played and hidden from a damaged link's page" {
  set_time_limit(2m)
  tab = open_tab("/?puzzle=two")
  for label in ["See the list of puzzles", "Make a puzzle"] { tab.click(label) }
  write_tune(tab, lamb)
  tab.click("Play the draft")
  wait(100ms)
  for pulse in 1..=4 {
    expect tab.count(css(".column.is-sounding:nth-child({pulse})")) == 1
    wait(115ms)
  }

  hide_as(tab, "A", 2)
  expect moves_line(tab) == "0 moves · par 2" and tab.address().starts_with("/?handmade=")
  tab.click("Puzzles")
  expect tab.is_visible("A, par 2, yours")
}

test "going Back to a damaged link on the same page shows and plays nothing" {
  set_time_limit(2m)
  tab = open_tab("/?puzzle={each("two", "2&handmade=AQ")}")
  tab.visit("{tab.address()}#top")
  for label in ["See the list of puzzles", "The Ferry", "Play the rings"] { tab.click(label) }
  wait(1s)
  tab.back()
  before = tone_count()
  wait(1s)
  expect tab.is_visible("This link is damaged") and before > 0 and tone_count() == before
  tab.forward()
  wait(1s)
  expect heading(tab) == "No. 3 The Ferry" and tone_count() > before
}
