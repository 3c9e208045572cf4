import test_tabs { css, open_tab, role, wait }
import ./helpers { FakeSpeaker, arrows, ring, rings }
import ./speaker { Speaker }

with test_tabs, Speaker = FakeSpeaker {}

test "the rings show what's played, and what's missing" {
  tab = open_tab("/")
  expect rings(tab) == "x...x...-........-xxxxxxxx-.......x-...x....-x......."
  expect ring(tab, :bo) == "..o...o."
  expect tab.texts(css("#about-bo")) == ["Plays nothing. Should play 3 7. Delays by 2."]
  expect tab.count(css(".seat.is-right")) == 5 and tab.count(css(".bo .asleep")) == 1
}

test "a ring begins at the top, and runs clockwise" {
  tab = open_tab("/")
  expect tab.attribute(css(".ada .ring > :nth-child(2)"), "transform") == "translate(59.4 -59.4)"
  expect tab.attribute(css(".ada .ring > :nth-child(6)"), "transform") == "translate(-59.4 59.4)"
}

test "each arrow gives the habit of the drummer that it leads to" {
  tab = open_tab("/")
  expect tab.texts(css(".arrow text")) == ["+1", "+2", "+1", "+3", "+2", "+4"]
  expect tab.attribute(css(".arrow.bo text"), "y") == "-278.9"
}

test "the preview and the flight turn by the puzzle's habits, however short or long" {
  tab = open_tab(
    "/?puzzle=xooo-xooo-oooo-oooo-oooo-oooo_xooo-oooo-ooox-oooo-oooo-oooo_100_1-0-11-3-2-15"
  )
  expect arrows(tab) == "+1 +0 +11 +3 +2 +15"
  expect tab.texts(css("#about-bo")) == ["Plays 1. Should play nothing. Takes it on time."]
  expect tab.texts(css("#about-cleo")) == ["Plays nothing. Should play 4. Delays by 11."]
  tab.hover("Pass from Ada")
  expect tab.attribute(css(".preview.ada .ghost"), "transform") == "translate(0 -113)"
  expect tab.attribute(css(".preview.bo .ghost"), "transform") == "translate(-113 0)"
  tab.click("Pass from Ada")
  wait(900ms)
  expect (tab.attribute(css(".flight .turning"), "style") else "").contains("--unturned: -990deg")
}

test "pressing a drummer passes their pattern to the next" {
  tab = open_tab("/")
  tab.click("Pass from Dev")
  wait(1s)
  expect ring(tab, :dev) == ".......x" and ring(tab, :esi) == ".!.x...."
  tab.click("Pass from Ada")
  wait(1s)
  expect ring(tab, :bo) == "..x...x."
}

test "pointing at a drummer previews where their hits would land, and changes nothing" {
  tab = open_tab("/")
  tab.hover("Pass from Dev")
  expect tab.attribute(css(".preview"), "transform") == "translate(-226.9 131)"
  expect tab.attribute(css(".preview .ghost"), "transform") == "translate(79.9 -79.9)"
  expect tab.texts(role(:status)) == ["If Dev passes: Esi takes it 2 steps late, and gains 1 hit."]
  expect ring(tab, :esi) == "...x...."
  tab.hover("Play")
  expect tab.count(css(".ghosts")) == 0
}

test "the focus previews a pass too, and tells new hits from canceled ones" {
  tab = open_tab("/")
  tab.focus("Pass from Cleo")
  expect tab.count(css(".preview .adds")) == 7 and tab.count(css(".preview .cancels")) == 1
}

test "the dots change as the pattern lands" {
  tab = open_tab("/")
  tab.click("Pass from Dev")
  wait(700ms)
  expect tab.count(css(".flight")) == 1 and ring(tab, :esi) == "...x...."
  wait(200ms)
  expect tab.count(css(".ghosts")) == 0 and ring(tab, :esi) == ".!.x...."
  expect tab.texts(role(:status)) == ["Dev passed. Esi takes it 2 steps late, and gains 1 hit."]
}

test "a pass that's made while another is in the air builds on it" {
  tab = open_tab("/")
  tab.click("Pass from Dev")
  tab.click("Pass from Esi")
  wait(1s)
  expect ring(tab, :finn) == "x....!.!"
}

test "a pass that's undone in the air never lands" {
  tab = open_tab("/")
  start = rings(tab)
  tab.click("Pass from Ada")
  tab.click(each("Undo", "Start over"))
  expect tab.count(css(".flight")) == 0
  wait(2s)
  expect rings(tab) == start and tab.count(css(".verdict")) == 0
}

test "a pass goes the whole way round, one drummer at a time" {
  tab = open_tab("/?groove=solo")
  tab.click("Pass from Bo")
  tab.click("Pass from Dev")
  wait(1s)
  tab.hover("Pass from Ada")
  expect tab.count(css(".preview")) == 6
  tab.click("Pass from Ada")
  for asleep in 1..=5 {
    wait(810ms)
    expect tab.count(css(".asleep")) == asleep and tab.count(css(".verdict")) == 0
  }

  wait(810ms)
  expect ring(tab, :ada) == "x..x.xx." and tab.count(css(".verdict")) == 1
}
