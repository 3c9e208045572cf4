import test_tabs { open_tab, wait }

test "a real browser accepts the synthesized sounds, and their cancellation" with test_tabs {
  set_time_limit(120s)
  tab = open_tab("/")
  tab.click("Play")
  wait(500ms)
  tab.click("Pass from Dev")
  wait(1s)
  tab.click("Pause")
  expect tab.is_enabled("Play")
}
