import test_tabs { css, in_row }
import ./helpers {
  canvas, choose_by_keys, day, heading, marks, old_save, open_after, race_rows, saved, strokes,
}

with test_tabs

test "there are no races until this chick has finished a stretch" {
  tab = open_after([])
  expect not tab.is_visible("Races")
  tab.store(:local, "journey", saved([day(1, 1, has_arrived: false)]))
  expect heading(tab)[0] == "Day 2 · Stretch 1 of 7" and not tab.is_visible("Races")
  tab.store(:local, "journey", saved([day(1, 1)]))
  expect tab.is_visible("Races")
}

test "the list has an old save's records, and only its finished stretches can be chosen" {
  tab = open_after(old_save)
  tab.click("Races")
  expect race_rows(tab) == [
    "The First Hop 23 s 30.5 s wings 100% legs 100% 10 of 16",
    "Stepping Stones 25 s 24.0 s wings 117% legs 106% 9 of 18",
    "The Long Water 36 s None yet 0 of 18",
    "The Giant's Stair 28 s None yet 0 of 15",
    "The Teeth 28 s None yet 0 of 16",
    "Veil Falls 29 s None yet 0 of 18",
    "The Eyrie 34 s None yet 0 of 20",
  ]
  expect marks(tab) == 1 and tab.is_visible(in_row("Stepping Stones", css(".mark")))
  expect tab.texts(css(".choice:enabled")) == ["The First Hop", "Stepping Stones"]
}

test "nothing flaps while the list is open, and Back or Escape returns to the morning" {
  tab = open_after(old_save)
  choose_by_keys(tab, "Races")
  tab.press("up")
  tab.point_at(canvas, 10.0, 200.0)
  tab.pointer_down()
  tab.pointer_up()
  tab.press("space")
  expect race_rows(tab).size == 7 and strokes(tab) == []
  match each("mouse", "space", "escape") {
    "mouse" => tab.click("Back")
    "space" => choose_by_keys(tab, "Back")
    else => tab.press("escape")
  }

  expect heading(tab) == ["Day 4 · Stretch 3 of 7", "The Long Water"]
  tab.press("space")
  expect strokes(tab) == ["1 flap", "1 kick"]
}

test "the ending has the list too, and goes back to the ending" {
  tab = open_after(List.filled(7, day(1, 1)))
  choose_by_keys(tab, "Races")
  expect tab.count(css(".choice:enabled")) == 7
  tab.press("escape")
  expect heading(tab) == ["Home in 7 days", "A True Griffin"]
}
