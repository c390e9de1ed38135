import test_tabs { css, wait }
import ./helpers { day, heading, open_after, start_and_pause, strokes }

with test_tabs

test "the pause card mentions going back, and the title doesn't" {
  tab = open_after([])
  expect tab.texts(css(".controls dt")) == ["Press", "Release"]
  start_and_pause(tab)
  expect tab.texts(css(".controls dt")) == ["Press", "Release", "Go back"]
  expect tab.texts(css(".controls dd"))[2] == "In flight, or B goes back a ledge."
}

test "starting the day again forgets its work, and nothing grows" {
  tab = open_after([day(1, 0)])
  start_and_pause(tab)
  tab.press_in("Start the day again", "space")
  expect heading(tab) == ["Day 2 · Stretch 2 of 7", "Stepping Stones"]
  expect tab.texts(css(".facts li")) == ["Wings 112%", "Legs 100%", "Your mother took 25 s"]
  tab.key_down("space")
  expect strokes(tab) == ["1 flap", "0 kicks"]
}

test "a chick is only replaced in mid-journey after a yes" {
  tab = open_after([day(1, 0)])
  tab.press("space")
  tab.press("escape")
  expect tab.texts(css(".sheet button")) == ["Start the day again", "Hatch a new chick"]
  tab.click("Hatch a new chick")
  tab.press("up")
  tab.click("Keep this one")
  wait(200ms)
  expect tab.is_visible("Paused") and strokes(tab) == ["1 flap", "1 kick"]
  tab.click("Hatch a new chick")
  tab.click("Hatch")
  expect tab.texts(css("h1")) == ["Half Eagle, Half Lion"]
}

test "Space flies on after a click on Keep this one" {
  tab = open_after([day(1, 0)])
  start_and_pause(tab)
  tab.click("Hatch a new chick")
  tab.click("Keep this one")
  wait(200ms)
  tab.press("space")
  expect strokes(tab) == ["2 flaps", "2 kicks"]
}
