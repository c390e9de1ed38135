import test_tabs { css, wait }
import ./flights { eyrie_in_31, fly }
import ./helpers {
  count_frames, day, facts, fly_until_night, heading, marks, open_after, saved, start_race,
}
import ./rules/journey { Day }

with test_tabs

test "the ending adds up the journey, and a new chick starts from nothing" {
  tab = open_after([day(3, 1, has_arrived: false)] + List.filled(7, day(100, 400)))
  expect heading(tab) == ["Home in 8 days", "Mostly Lion"]

  // The halves have 215 and 585 points. All eight days were flown, but the first one's feathers
  // were put back.
  expect tab.texts(css(".facts li")) == [
    "Wings 123%",
    "Legs 147%",
    "244.0 s of flying",
    "70 of 121 feathers",
    "2 of her 7 times beaten",
  ]
  expect tab.texts(css(".nights li > .eagle"))[..2] == ["Eagle +75", "Eagle +20"]
  expect tab.texts(css(".nights li > .lion"))[..2] == ["Lion +25", "Lion +80"]
  (eagle, lion) = (tab.bounding_boxes(css("i.eagle"))[0], tab.bounding_boxes(css("i.lion"))[0])
  expect eagle.width.is_near(3.0 * lion.width, 1.0)

  tab.press("up")
  expect tab.is_visible("Mostly Lion")
  tab.click("Hatch a new chick")
  tab.click("Hatch")
  tab.reload()
  expect tab.texts(css("h1")) == ["Half Eagle, Half Lion"]
}

test "a double tap on the last night's button doesn't erase the journey" {
  set_time_limit(4m)
  tab = open_after(List.filled(6, day(0, 1)))
  tab.resize(390, 700)
  fly_until_night(tab)
  journey = tab.stored(:local, "journey")
  wait(1s)
  tab.hover("Wake up")
  for _ in 0..2 {
    tab.pointer_down()
    tab.pointer_up()
    wait(200ms)
  }

  expect tab.stored(:local, "journey") == journey
  tab.press("escape")
  expect heading(tab) == ["Home in 7 days", "Mostly Lion"]
}

test "an ending that was left open can't erase the chick that another tab has raised since" {
  tab = open_after(List.filled(7, day(1, 1)))
  tab.click("Hatch a new chick")
  tab.store(:local, "journey", saved([day(1, 0), day(1, 0)]), is_heard: each(false, true))
  tab.click("Hatch")
  expect tab.stored(:local, "journey") == saved([day(1, 0), day(1, 0)])
  expect heading(tab) == ["Day 3 · Stretch 3 of 7", "The Long Water"]
}

test "the ending counts the times that the journey's days beat, which a race doesn't add to" {
  set_time_limit(4m)
  tenths: List<u16> = [229, 250, 400, 270, 300, 285, 350]
  tab = open_after(tenths.map(time => Day { ..day(1, 1), ticks: 12 * time }))
  expect facts(tab)[2..] == ["208.4 s of flying", "70 of 121 feathers", "3 of her 7 times beaten"]
  ending = tab.screen()
  count_frames(tab)
  start_race(tab, "The Eyrie")
  fly(tab, eyrie_in_31)
  wait(2s)
  expect facts(tab)[0] == "31.0 s"
  tab.click("Back to the races")
  expect marks(tab) == 4
  tab.click("Back")
  expect tab.screen() == ending
}
