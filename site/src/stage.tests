import test_tabs { css, open_tab }
import ./helpers { FakeSpeaker, ring, rings }
import ./speaker { Speaker }

with test_tabs, Speaker = FakeSpeaker {}

test "the rings show what's played, and what's missing" {
  tab = open_tab("/")
  expect rings(tab) == "x...x...-........-xxxxxxxx-.......x-...x....-x......."
  expect ring(tab, :bo) == "..o...o."
  expect tab.texts(css("#about-bo")) == ["Plays nothing. Should play 3 7. Delays by 2."]
  expect tab.count(css(".seat.is-right")) == 5 and tab.count(css(".bo .asleep")) == 1
}

test "a ring begins at the top, and runs clockwise" {
  tab = open_tab("/")
  expect tab.attribute(css(".ada .ring > :nth-child(2)"), "transform") == "translate(59.4 -59.4)"
  expect tab.attribute(css(".ada .ring > :nth-child(6)"), "transform") == "translate(-59.4 59.4)"
}

test "each arrow gives the habit of the drummer that it leads to" {
  tab = open_tab("/")
  expect tab.texts(css(".arrow text")) == ["+1", "+2", "+1", "+3", "+2", "+4"]
  expect tab.attribute(css(".arrow.bo text"), "y") == "-278.9"
}

test "pressing a drummer passes their pattern to the next" {
  tab = open_tab("/")
  tab.click("Pass from Dev")
  expect ring(tab, :dev) == ".......x" and ring(tab, :esi) == ".!.x...."
  tab.click("Pass from Ada")
  expect ring(tab, :bo) == "..x...x."
}
