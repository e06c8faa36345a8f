import test_tabs { open_tab, wait }

// A test can't listen, but it fails if the browser refuses any of the calls.
test "a parade can be played with the sound on" with test_tabs {
  tab = open_tab("/")
  tab.set_frame_rate(5)
  tab.click("Turn the sound on")
  tab.click("Give up")
  tab.click("Show me")
  wait(6s)
  tab.click("Turn the sound off")
  expect tab.is_visible("Turn the sound on") and tab.is_visible("Pause")
}
