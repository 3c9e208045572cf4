import test_tabs { BrowserTab, css, open_tab, role, wait }
import ./helpers { FakeSpeaker, ring, rings }
import ./solver
import ./speaker { Speaker }

with test_tabs, Speaker = FakeSpeaker {}

fn title(tab: BrowserTab) -> Text { tab.texts(css(".brief h2"))[0] }

fn play(tab: BrowserTab, givers: [Drummer]) {
  for giver in givers { tab.click("Pass from {giver.label}") }
  wait(5s)
}

fn star_total(tab: BrowserTab) -> Text {
  tab.click("Grooves")
  total = tab.texts(css(".songbook header p"))[0]
  tab.click("Close")
  total
}

test "the levels can be played through in order, for every star" {
  set_time_limit(120s)
  tab = open_tab("/")
  tab.set_frame_rate(1)
  for position, level in levels.all {
    if position > 0 { tab.click("Next groove") }
    expect title(tab) == level.title and tab.is_visible("Groove {position + 1} of 15")
    play(
      tab,
      solver.shortest_route(level.puzzle.start, level.puzzle.target, level.puzzle.habits, 7)
        else [],
    )
    expect rings(tab) == level.puzzle.target.notation()
  }

  expect not tab.is_visible("Next groove")
  expect star_total(tab) == "45 of 45 stars"
  expect tab.count(css(".spark")) > 0
  tab.click("Make your own")
  expect title(tab) == "Jam" and tab.count(css(".spark")) == 0
}

test "only the best result is kept" {
  tab = open_tab("/")
  play(tab, [:dev, :dev, :ada])
  expect star_total(tab) == "2 of 45 stars"
  tab.click("Start over")
  play(tab, [:ada])
  tab.click("Start over")
  play(tab, [:dev, :dev, :dev, :dev, :ada])
  expect tab.is_visible(role(:img, "1 star"))
  tab.click("Grooves")
  expect tab.name_of(css(".is-open .stars")) == "3 stars"
    and tab.count(css(".songbook .earned")) == 3
}

test "a new visit begins at the first level that's unsolved" {
  tab = open_tab("/")
  play(tab, [:ada])
  expect title(tab) == "Backbeat"
  tab.reload()
  expect title(tab) == "Tresillo"
}

test "choosing a level leaves a pass in the air behind, and Back returns" {
  tab = open_tab("/")
  tab.click("Pass from Dev")
  tab.click("Grooves")
  tab.click(css("a", showing: "Round"))
  expect tab.count(css("dialog")) == 0 and tab.count(css(".flight")) == 0
  expect ring(tab, :ada) == "xo....xo...." and tab.texts(css(".tally dd")) == ["0", "6", "0 of 6"]
  tab.back()
  expect title(tab) == "Backbeat"
}

test "an unknown level or damaged progress gives the first level" {
  tab = open_tab("/?groove=polka")
  tab.store(:local, "progress", "[nonsense")
  tab.reload()
  expect title(tab) == "Backbeat"
}
