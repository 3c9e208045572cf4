import test_tabs { BrowserTab, css, open_tab, role, wait }
import ./helpers { FakeSpeaker, arrows, ring, rings }
import ./solver
import ./speaker { Speaker }

with test_tabs, Speaker = FakeSpeaker {}

fn title(tab: BrowserTab) -> Text { tab.texts(css(".brief h2"))[0] }

fn play(tab: BrowserTab, givers: [Drummer]) {
  for giver in givers { tab.click("Pass from {giver.label}") }
  wait(5s)
}

fn star_total(tab: BrowserTab) -> Text {
  tab.click("Grooves")
  total = tab.texts(css(".songbook header p"))[0]
  tab.click("Close")
  total
}

test "the levels can be played through in order, for every star" {
  set_time_limit(120s)
  tab = open_tab("/")
  tab.set_frame_rate(1)
  for position, level in levels.all {
    if position > 0 { tab.click("Next groove") }
    expect title(tab) == level.title and tab.is_visible("Groove {position + 1} of 24")
    expect arrows(tab) == level.puzzle.habits.by_seat.map(habit => "+{habit}").join(" ")
    play(
      tab,
      solver.shortest_route(level.puzzle.start, level.puzzle.target, level.puzzle.habits, 7)
        else [],
    )
    expect rings(tab) == level.puzzle.target.notation()
  }

  expect not tab.is_visible("Next groove")
  expect star_total(tab) == "72 of 72 stars"
  expect tab.count(css(".spark")) > 0
  tab.click("Make your own")
  expect title(tab) == "Jam" and tab.count(css(".spark")) == 0
}

test "only the best result is kept" {
  tab = open_tab("/")
  play(tab, [:dev, :dev, :ada])
  expect star_total(tab) == "2 of 72 stars"
  tab.click("Start over")
  play(tab, [:ada])
  tab.click("Start over")
  play(tab, [:dev, :dev, :dev, :dev, :ada])
  expect tab.is_visible(role(:img, "1 star"))
  tab.click("Grooves")
  expect tab.name_of(css(".is-open .stars")) == "3 stars"
    and tab.count(css(".songbook .earned")) == 3
}

test "a new visit begins at the first level that's unsolved" {
  tab = open_tab("/")
  play(tab, [:ada])
  expect title(tab) == "Backbeat"
  tab.reload()
  expect title(tab) == "Tresillo"
}

test "stars from the first fifteen levels are kept, and the next visit begins after them" {
  tab = open_tab("/")
  best = [
    `"backbeat":1,"tresillo":2,"habanera":3,"cinquillo":3,"solo":3`,
    `"round":6,"shuffle":3,"hemiola":4,"buleria":5,"bembe":5`,
    `"disco":4,"son":5,"bossa":6,"breakbeat":6,"samba":7`,
  ]
  tab.store(:local, "progress", `{"fewest_passes":{` + best.join(",") + `}}`)
  tab.reload()
  expect title(tab) == "Maqsum" and tab.has_text(css(".tip"), "Look at the arrows")
  expect star_total(tab) == "45 of 72 stars"
}

test "the levels with new habits are a fourth set, after Samba" {
  tab = open_tab("/")
  tab.click("Grooves")
  expect [1, 2, 3, 4].map(set => tab.count(css(".songbook ul:nth-of-type({set}) a")))
    == [5, 5, 5, 9]
  expect tab.texts(css(".songbook .title")) == levels.all.map(level => level.title)
}

test "choosing a level leaves a pass in the air behind, and Back returns" {
  tab = open_tab("/")
  tab.click("Pass from Dev")
  tab.click("Grooves")
  tab.click(css("a", showing: "Round"))
  expect tab.count(css("dialog")) == 0 and tab.count(css(".flight")) == 0
  expect ring(tab, :ada) == "xo....xo...." and tab.texts(css(".tally dd")) == ["0", "6", "0 of 6"]
  tab.back()
  expect title(tab) == "Backbeat"
}

test "an unknown level or damaged progress gives the first level" {
  tab = open_tab("/?groove=polka")
  tab.store(:local, "progress", "[nonsense")
  tab.reload()
  expect title(tab) == "Backbeat"
}

test "README.md's first two puzzles go as it says" {
  tab = open_tab("/")
  expect ring(tab, :ada) == "x...x..." and ring(tab, :bo) == "..o...o."
  play(tab, [:ada])
  expect ring(tab, :bo) == "..x...x." and tab.is_visible("Pause")
  expect tab.has_text(css(".verdict"), "That's the groove!")
    and tab.is_visible(role(:img, "3 stars"))

  tab.click("Next groove")
  expect title(tab) == "Tresillo"
    and ring(tab, :dev) == "....x..x"
    and ring(tab, :esi) == "x!.x..o."
  play(tab, [:dev])
  expect ring(tab, :esi) == "x..x..x."
  play(tab, [:bo])
  expect tab.is_visible(role(:img, "3 stars"))
}
