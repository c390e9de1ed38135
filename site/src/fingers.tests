// Fingers that are on the buttons and the canyon at the same time.
import test_tabs { BrowserTab, css, role, wait }
import ./helpers { canvas, day, open_phone_after, strokes }

with test_tabs

fn is_sound_on(tab: BrowserTab) -> Bool { tab.attribute("Sound", "aria-pressed") == "true" }

fn tap_with_second_finger(tab: BrowserTab, label: Str) {
  tab.finger_down(role(:button, label), 19.0, 19.0, finger: 2)
  tab.finger_up(finger: 2)
}

test "a second finger works Sound and Pause during a glide, and makes no flap" {
  tab = open_phone_after([], 390, 700)
  tab.tap(canvas)
  tab.press("m")
  tab.finger_down(canvas, 100.0, 200.0)
  expect strokes(tab) == ["2 flaps", "1 kick"] and is_sound_on(tab)
  tap_with_second_finger(tab, "Sound")
  expect not is_sound_on(tab) and not tab.is_visible("Paused")
  expect strokes(tab) == ["2 flaps", "1 kick"]
  tap_with_second_finger(tab, "Pause")
  expect tab.is_visible("Paused") and strokes(tab) == ["2 flaps", "2 kicks"]
  tab.finger_up()
  expect tab.is_visible("Paused") and strokes(tab) == ["2 flaps", "2 kicks"]

  tab.tap("Sound")
  expect is_sound_on(tab)
  tab.click("Sound")
  expect not is_sound_on(tab)
  tab.press("enter")
  expect is_sound_on(tab) and strokes(tab) == ["2 flaps", "2 kicks"]
}
