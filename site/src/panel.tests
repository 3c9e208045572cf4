import test_tabs { css, open_tab, role, wait }
import ./helpers { FakeSpeaker, dots, ring, rings }
import ./speaker { Speaker }

with test_tabs, Speaker = FakeSpeaker {}

test "the figures and the chart follow each pass" {
  tab = open_tab("/")
  expect tab.texts(css(".tally dd")) == ["0", "1", "5 of 6"]
  tab.click("Pass from Dev")
  tab.click("Pass from Finn")
  wait(1s)
  expect tab.texts(css(".tally dd")) == ["2", "1", "3 of 6"]
  expect dots(tab, ".chart .ada .steps") == "x!..x..."
  expect dots(tab, ".chart .bo .steps") == "..o...o."
  expect dots(tab, ".chart .esi .steps") == ".!.x...."
}

test "Undo takes back one pass, and Start over takes back all of them" {
  tab = open_tab("/")
  start = rings(tab)
  expect tab.is_disabled("Undo") and tab.is_disabled("Start over")
  for name in ["Dev", "Cleo", "Finn"] { tab.click("Pass from {name}") }
  tab.click("Undo")
  wait(1s)
  expect ring(tab, :ada) == "x...x..." and ring(tab, :esi) == ".!.x...."
  tab.click("Start over")
  expect rings(tab) == start and tab.is_disabled("Undo")
}

test "a win at par earns three stars, and can't be spoiled by another press" {
  tab = open_tab("/")
  tab.double_click("Pass from Ada")
  wait(1s)
  expect tab.is_visible(role(:img, "3 stars"))
  expect tab.has_text(css(".verdict"), "It can't be done in fewer.")
  expect tab.texts(css(".tally dd")) == ["1", "1", "6 of 6"]
}

test "a longer win says what was possible" {
  tab = open_tab("/")
  for name in ["Dev", "Dev", "Ada"] { tab.click("Pass from {name}") }
  wait(1s)
  expect tab.is_visible(role(:img, "2 stars"))
  expect tab.has_text(css(".verdict"), "It can be done in 1.")
}
