import test_tabs { css, open_tab, role, wait }
import ./helpers { FakeSpeaker, arrows, dots, ring, rings }
import ./speaker { Speaker }

with test_tabs, Speaker = FakeSpeaker {}

test "the figures and the chart follow each pass" {
  tab = open_tab("/")
  expect tab.texts(css(".tally dd")) == ["0", "1", "5 of 6"]
  tab.click("Pass from Dev")
  tab.click("Pass from Finn")
  wait(1s)
  expect tab.texts(css(".tally dd")) == ["2", "1", "3 of 6"]
  expect dots(tab, ".chart .ada .steps") == "x!..x..."
  expect dots(tab, ".chart .bo .steps") == "..o...o."
  expect dots(tab, ".chart .esi .steps") == ".!.x...."
}

test "Undo takes back one pass, and Start over takes back all of them" {
  tab = open_tab("/")
  start = rings(tab)
  expect tab.is_disabled("Undo") and tab.is_disabled("Start over")
  for name in ["Dev", "Cleo", "Finn"] { tab.click("Pass from {name}") }
  tab.click("Undo")
  wait(1s)
  expect ring(tab, :ada) == "x...x..." and ring(tab, :esi) == ".!.x...."
  tab.click("Start over")
  expect rings(tab) == start and tab.is_disabled("Undo")
}

test "a win at par earns three stars, and can't be spoiled by another press" {
  tab = open_tab("/")
  tab.double_click("Pass from Ada")
  wait(1s)
  expect tab.is_visible(role(:img, "3 stars"))
  expect tab.has_text(css(".verdict"), "It can't be done in fewer.")
  expect tab.texts(css(".tally dd")) == ["1", "1", "6 of 6"]
}

test "a longer win says what was possible" {
  tab = open_tab("/")
  for name in ["Dev", "Dev", "Ada"] { tab.click("Pass from {name}") }
  wait(1s)
  expect tab.is_visible(role(:img, "2 stars"))
  expect tab.has_text(css(".verdict"), "It can be done in 1.")
}

test "following the hints solves a level at par" {
  tab = open_tab("/?groove=habanera")
  advice = [
    "You're 3 passes away. Begin with Cleo.",
    "You're 2 passes away. Begin with Bo.",
    "A pass from Ada will finish it.",
  ]
  for words in advice {
    expect tab.count(css(".is-suggested")) == 0
    tab.click("Hint")
    wait(1s)
    expect tab.texts(role(:status)) == ["Hint: {words}"]
    tab.click(css(".is-suggested"))
  }

  // The winning pass is still in the air, so there's nothing to hint at.
  tab.click("Hint")
  wait(1s)
  expect tab.is_visible(role(:img, "3 stars"))
}

test "a hint says when to turn back" {
  tab = open_tab("/")
  tab.click("Pass from Dev")
  tab.click("Hint")
  wait(1s)
  expect tab.has_text(role(:status), "Undo, or start over.")
}

test "a hint that's overtaken by a pass isn't shown" {
  tab = open_tab("/?groove=habanera")
  tab.click("Hint")
  tab.click("Pass from Cleo")
  wait(1s)
  expect tab.count(css(".is-suggested")) == 0
}

test "a link opens its puzzle, which can be solved and sent on" {
  address = "/?puzzle=xo-oo-oo-oo-oo-oo_xo-xo-ox-oo-oo-oo_100"
  tab = open_tab(address)
  expect tab.texts(css(".tally dd")) == ["0", "2", "4 of 6"]
    and tab.count(css(".brief [role=alert]")) == 0
  tab.click("Pass from Ada")
  tab.click("Pass from Bo")
  wait(1s)
  expect tab.is_visible(role(:img, "3 stars")) and tab.stored(:local, "progress") is none
  tab.click("Copy link")
  expect (tab.copied() else "").ends_with(address)
}

const rests = "oooooooo-oooooooo-oooooooo-oooooooo"
const beat_later = "/?puzzle=xooxoooo-oooooooo-{rests}_xooxoooo-ooooxoox-{rests}_100"

test "a link's habits are shown, spoken, used and sent on" {
  tab = open_tab("{beat_later}_1-4-1-3-2-4")
  expect arrows(tab) == "+1 +4 +1 +3 +2 +4" and tab.texts(css(".tally dd"))[1] == "1"
  expect tab.texts(css("#about-bo")) == ["Plays nothing. Should play 5 8. Delays by 4."]
  tab.hover("Pass from Ada")
  expect tab.texts(role(:status)) == ["If Ada passes: Bo takes it 4 steps late, and gains 2 hits."]
  tab.click("Pass from Ada")
  wait(1s)
  expect ring(tab, :bo) == "....x..x" and tab.is_visible(role(:img, "3 stars"))
  tab.click("Copy link")
  expect (tab.copied() else "").ends_with("{beat_later}_1-4-1-3-2-4")
}

test "a link whose habits are miswritten says that it's broken" {
  tab = open_tab(beat_later + each("_1-4-1-3-2", "_1-16-1-3-2-4", "_1-x-1-3-2-4", "_"))
  expect tab.has_text(css(".brief [role=alert]"), "That link doesn't hold a puzzle")
    and tab.is_visible("Backbeat")
}

test "a link that was cut short says so" {
  tab = open_tab("/?puzzle=xo-oo-oo-oo-oo-oo_xo-xo")
  expect tab.has_text(css(".brief [role=alert]"), "That link doesn't hold a puzzle")
    and tab.is_visible("Backbeat")
}

test "a circle that has fallen silent is told the way back" {
  tab = open_tab("/?puzzle=x-x-x-x-x-o_x-x-x-x-o-x_100")
  tab.click("Pass from Esi")
  tab.click("Pass from Ada")
  wait(5s)
  expect tab.texts(css(".tally [role=status]"))
    == ["Everyone has fallen silent. Undo will bring the beat back."]
}
