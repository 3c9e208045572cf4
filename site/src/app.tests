import test_tabs { css, open_tab, wait }
import ./helpers { FakeSpeaker, arrows, rings }

with test_tabs, Speaker = FakeSpeaker {}

test "each drummer answers to their initial, and U undoes it" {
  tab = open_tab("/?groove=tresillo")
  start = rings(tab)
  for name in ["Ada", "Bo", "Cleo", "Dev", "Esi", "Finn"] {
    tab.press(name[..1].lower_ascii())
    expect tab.is_visible("{name} passed.")
    tab.press("u")
  }

  expect rings(tab) == start
}

test "the other keys do what the help says" {
  tab = open_tab("/")
  tab.press("t")
  expect tab.is_visible("Listen.") and tab.is_visible("Pause")
  tab.press("p")
  tab.press("h")
  wait(1s)
  expect tab.is_visible("Hint:") and tab.is_visible("Play")
}

test "a held key passes once, and no key passes behind a dialog" {
  tab = open_tab("/")
  tab.key_down("d")
  tab.key_repeat("d")
  tab.key_up("d")
  tab.click("How to play")
  tab.press("d")
  tab.press("escape")
  expect tab.texts(css(".tally dd"))[0] == "1"
}

test "the help says that habits vary, and its example is worked correctly in any level" {
  tab = open_tab(each("/", "/?groove=calypso"))
  tab.click("How to play")
  expect tab.has_text(css(".help"), "Habits vary from one puzzle to another")
  rows = [1, 2, 3, 4].map(row => tab.name_of(css(".example > :nth-child({2 * row})")))
  expect rows == ["1 4", "3 6", "3 8", "6 8"]
}

test "a finger that rests on a drummer previews the pass, and makes none if it slides off" {
  set_time_limit(120s)
  tab = open_tab("/")
  tab.finger_down("Pass from Ada", 100.0, 100.0)
  expect tab.count(css(".preview")) == 1
  tab.finger_move("Pass from Ada", 100.0, 260.0)
  tab.finger_up()
  expect tab.count(css(".ghosts")) == 0 and tab.texts(css(".tally dd"))[0] == "0"
}

test "the page fits a small phone and a tablet" {
  set_time_limit(120s)
  tab = open_tab("/")
  tab.resize(each(320, 900), 700)
  for label in ["Pass from Ada", "Jam", "16 steps", "Grooves"] {
    tab.click(label)
    wait(1s)
    expect not tab.overflows_horizontally(css("html"))
  }
}

test "the whole jam fits a laptop's window" {
  set_time_limit(120s)
  tab = open_tab(each("/?groove=samba", "/?groove=clapping"))
  tab.resize(1280, 800)
  tab.click("Jam")
  expect tab.bounding_box(css("main")).height == 800.0
  expect not tab.overflows_horizontally(css("html"))
  scrambler = tab.bounding_box(css(".panel > .box"))
  expect scrambler.y + scrambler.height <= 790.0
}

test "the habits can be read and set on a small phone, and by keys alone" {
  set_time_limit(120s)
  tab = open_tab("/")
  tab.resize(320, 700)
  tab.click("Jam")
  for name in ["Ada", "Bo", "Cleo", "Dev", "Esi", "Finn"] {
    box = tab.bounding_box("{name}'s habit")
    expect box.width >= 100.0 and box.height >= 30.0 and box.x + box.width <= 320.0
    tab.press_in("{name}'s habit", "down")
  }

  expect arrows(tab) == "+2 +3 +2 +4 +3 +5"
}

test "a lock works by finger and by keys, and leaves a phone's squares their width" {
  set_time_limit(120s)
  tab = open_tab("/?groove=samba")
  (width, squares_width) = each((320, 296.0), (844, 515.0))
  tab.resize(width, 700)
  tab.click("Jam")
  for name in ["Ada", "Bo", "Cleo", "Dev", "Esi", "Finn"] {
    lock = tab.bounding_box("Lock {name}")
    expect lock.width >= 44.0 and lock.height >= 36.0
    expect tab.bounding_box(css(".beats.{name.lower_ascii()}")).width >= squares_width
  }

  tab.tap("Lock Cleo")
  expect tab.attribute("Lock Cleo", "aria-pressed") == "true"
  for (key, is_on) in [("space", false), ("enter", true), ("u", false)] {
    tab.press_in("Lock Cleo", key)
    expect tab.attribute("Lock Cleo", "aria-pressed") == "{is_on}" and tab.is_focused("Lock Cleo")
  }
}

test "nothing that's pressed at random breaks the page" {
  set_time_limit(180s)
  open_tab(each("/", "/?groove=bossa")).run_random_steps(60)
}
