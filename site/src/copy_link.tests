import test_tabs { open_tab }
import ./helpers { make_move, open_with_saved }
import ./listening { SilentSpeaker }
import ./samples { lamb_recipe, link_to }
import ./speaker { Speaker }

with test_tabs, Speaker = SilentSpeaker {}

test "a numbered puzzle's link is its number" {
  tab = open_with_saved("/", [("bookmarks", `[[500,{"moves":[{"turn":["inner",1]}]}]]`)])
  tab.click("Puzzles")
  tab.click("No. 500, Swallows on the Hill, unfinished")
  expect not tab.is_visible("Link copied.")
  tab.click("Copy link")
  link = tab.copied() else ""
  expect link.starts_with("http")
    and link.ends_with("/?puzzle=500")
    and tab.is_visible("Link copied.")
}

test "a handmade puzzle's link carries no moves or hints, and nothing else that was in the address" {
  link = link_to(lamb_recipe("A", 4))
  tab = open_tab("{link}&from=mail#top")
  make_move(tab, :reverse(0))
  tab.click("Hint")
  tab.click("Copy link")
  expect (tab.copied() else "").ends_with(link)
}
