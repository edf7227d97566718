import test_tabs { open_tab, role, wait }

// The other page tests use a silent Speaker, so this one finds a call that the browser rejects.
test "the rings play through the browser's own audio" with test_tabs {
  tab = open_tab("/")
  tab.click("Play the rings")
  wait(2s)
  expect tab.is_visible("Pause the rings") and not tab.is_visible(role(:alert))
}
