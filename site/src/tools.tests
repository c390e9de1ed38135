// Go back, Pause and Sound, as they're worked by fingers, the mouse and the keyboard.
import test_tabs { BrowserTab, css, open_tab, role, wait }
import ./flights { fly, hatchling_in_29, open_at_90_percent }
import ./helpers {
  canvas, count_frames, day, open_after, progress, start_and_pause, start_race, strokes, whole_page,
}

with test_tabs

fn is_sound_on(tab: BrowserTab) -> Bool { tab.attribute("Sound", "aria-pressed") == "true" }

fn tap_with_second_finger(tab: BrowserTab, label: Str) {
  tab.finger_down(role(:button, label), 19.0, 19.0, finger: 2)
  tab.finger_up(finger: 2)
}

test "a second finger works Sound and Pause during a glide, and makes no flap" {
  tab = open_after([], phone: (390, 700))
  tab.tap(canvas)
  tab.press("m")
  tab.finger_down(canvas, 100.0, 200.0)
  expect strokes(tab) == ["2 flaps", "1 kick"] and is_sound_on(tab)
  tap_with_second_finger(tab, "Sound")
  expect not is_sound_on(tab) and not tab.is_visible("Paused")
  expect strokes(tab) == ["2 flaps", "1 kick"]
  tap_with_second_finger(tab, "Pause")
  expect tab.is_visible("Paused") and strokes(tab) == ["2 flaps", "2 kicks"]
  tab.finger_up()
  expect tab.is_visible("Paused") and strokes(tab) == ["2 flaps", "2 kicks"]

  tab.tap("Sound")
  expect is_sound_on(tab)
  tab.click("Sound")
  expect not is_sound_on(tab)
  tab.press("enter")
  expect is_sound_on(tab) and strokes(tab) == ["2 flaps", "2 kicks"]
}

// Each letter is a finger that lands on a button or the canyon, or in lower case lifts from it.
const orders = ["BbCc", "BCbc", "BCcb", "CBbc", "CBcb", "CcBb"]

// This is clear of every card on a screen of 390 by 700.
fn land_on_canyon(tab: BrowserTab) { tab.finger_down(canvas, 100.0, 150.0, finger: 1) }

test "in any order, a finger on a button works it once, and one on the canyon flaps and kicks once" {
  set_time_limit(120s)
  label = each("Pause", "Sound")
  tab = open_after([], phone: (390, 700))
  for order in orders {
    tab.press("space")
    (flaps, was_on) = (stroke_counts(tab)[0] + 1, is_sound_on(tab))
    for step in order.bytes {
      match step {
        'B' => tab.finger_down(role(:button, label), 19.0, 19.0, finger: 2)
        'b' => tab.finger_up(finger: 2)
        'C' => land_on_canyon(tab)
        else => tab.finger_up(finger: 1)
      }
    }

    expect strokes(tab) == ["{flaps} flaps", "{flaps} kicks"]
    expect (is_sound_on(tab) != was_on) == (label == "Sound")
    expect tab.is_visible("Paused") == (label == "Pause" and order.starts_with("C"))
    wait(600ms)
  }
}

fn stroke_counts(tab: BrowserTab) -> List<Int> {
  strokes(tab).filter_map(count => count.cut(' ').0.to_int())
}

test "a tap that ends a pause never works a button that appears under it" {
  tab = open_after([], phone: (390, 700))
  tab.press("space")
  box = tab.bounding_box(each("Go back", "Pause"))
  tab.tap("Pause")
  wait(1s)
  tab.finger_down(canvas, box.x + 19.0, box.y + 19.0)
  tab.finger_up()
  expect not tab.is_visible("Paused") and strokes(tab) == ["2 flaps", "2 kicks"]
}

test "the mouse only works Pause or Sound if it's let go there" {
  tab = open_after([], phone: (390, 700))
  tab.press("space")
  tab.hover(each("Pause", "Sound"))
  tab.pointer_down()
  tab.point_at(canvas, 100.0, 150.0)
  tab.pointer_up()
  expect not tab.is_visible("Paused") and not is_sound_on(tab)
}

test "a press on the canyon flaps and kicks while another finger has slid on a button" {
  tab = open_after([], phone: (390, 700))
  tab.tap(canvas)
  button = role(:button, each("Go back", "Sound"))
  tab.finger_down(button, 19.0, 10.0, finger: 2)
  tab.finger_move(button, 19.0, 26.0, finger: 2)
  land_on_canyon(tab)
  expect strokes(tab) == ["2 flaps", "1 kick"]
  tab.finger_up(finger: 2)
  expect strokes(tab) == ["2 flaps", "1 kick"]
  tab.finger_up(finger: 1)
  expect strokes(tab) == ["2 flaps", "2 kicks"]
}

// The screens on which a press on the canyon is a flap.
type Setting = morning | flight | pause | race_start | notice

fn set_up(tab: BrowserTab, setting: Setting) {
  tab.reload()
  if setting == :race_start { start_race(tab, "The First Hop") }
  if setting is :flight | :notice { tab.press("space") }
  if setting == :pause { start_and_pause(tab) }
  if setting == :notice {
    tab.set_storage_full(true)
    tab.press("m")
    expect tab.is_visible("Dismiss")
  }

  wait(600ms)
}

test "a finger that slides on any button never costs the canyon a press" {
  set_time_limit(4m)
  setting = each(Setting.all)
  strokes_before = if setting is :morning | :race_start { 0 } else { 1 }
  tab = open_after([day(1, 1)], phone: (390, 700))
  set_up(tab, setting)
  for box in tab.bounding_boxes(css("button")) {
    set_up(tab, setting)
    (x, y) = (box.x + box.width / 2.0, box.y + box.height / 2.0)
    tab.finger_down(whole_page, x, y, finger: 2)
    tab.finger_move(whole_page, x - 40.0, y + 20.0, finger: 2)
    land_on_canyon(tab)
    tab.finger_up(finger: 2)
    expect stroke_counts(tab) == [strokes_before + 1, strokes_before]
    tab.finger_up(finger: 1)
    expect stroke_counts(tab) == [strokes_before + 1, strokes_before + 1]
  }
}

test "muting is remembered, and Space still flies after the button has been clicked" {
  tab = open_tab("/")
  expect tab.attribute("Sound", "aria-pressed") == "true"
  tab.click("Sound")
  tab.press("space")
  expect strokes(tab) == ["1 flap", "1 kick"]
  tab.reload()
  expect tab.attribute("Sound", "aria-pressed") == "false"
  tab.press("m")
  expect tab.attribute("Sound", "aria-pressed") == "true"
}

test "a mouse button that's let go over the pause button still kicks, and doesn't pause" {
  tab = open_after([])
  tab.point_at(canvas, 200.0, 300.0)
  tab.pointer_down()
  tab.hover("Pause")
  tab.pointer_up()
  expect strokes(tab) == ["1 flap", "1 kick"] and not tab.is_visible("Paused")
  tab.click("Pause")
  expect strokes(tab) == ["1 flap", "1 kick"] and tab.is_visible("Paused")
  tab.press("space")
  expect strokes(tab) == ["2 flaps", "2 kicks"] and not tab.is_visible("Paused")
}

test "a click on Go back goes back once, and then Space only flaps and Enter does nothing" {
  set_time_limit(4m)
  tab = open_at_90_percent()
  tab.key_up("space")
  expect strokes(tab) == ["24 flaps", "24 kicks"]
  tab.click("Go back")
  expect progress(tab) == "84" and strokes(tab) == ["24 flaps", "24 kicks"]
  tab.press("space")
  tab.press("enter")
  expect progress(tab) == "84" and strokes(tab) == ["25 flaps", "25 kicks"]

  // From the keyboard the button is worked by Enter, once however long that's held.
  tab.focus("Go back")
  tab.key_down("enter")
  tab.key_repeat("enter")
  tab.key_up("enter")
  tab.press("space")
  expect progress(tab) == "75" and strokes(tab) == ["26 flaps", "26 kicks"]
}

test "a finger goes back once, even while another holds the screen, but not as it ends a pause" {
  set_time_limit(4m)
  tab = open_at_90_percent()
  tab.press("m")
  tab.key_up("space")
  tab.tap("Go back")
  expect progress(tab) == "84"
  tab.finger_down(canvas, 100.0, 200.0, finger: 1)
  tab.finger_down("Go back", 20.0, 20.0, finger: 2)
  tab.finger_up(finger: 2)
  expect progress(tab) == "75" and strokes(tab) == ["25 flaps", "24 kicks"]
  tab.finger_up(finger: 1)

  // The button comes back under the finger that ends the pause.
  button = role(:button, "Go back")
  box = tab.bounding_box(button)
  tab.tap("Pause")
  expect not tab.is_visible(button)
  tab.finger_down(canvas, box.x + 20.0, box.y + 20.0)
  tab.finger_up()
  expect progress(tab) == "75" and strokes(tab) == ["26 flaps", "26 kicks"]
}

test "a finger that slides on Go back goes back once, and another still flaps" {
  set_time_limit(4m)
  tab = open_at_90_percent()
  tab.press("m")
  tab.key_up("space")
  tab.finger_down("Go back", 19.0, 10.0, finger: 1)
  tab.finger_move("Go back", 19.0, 26.0, finger: 1)
  tab.finger_down(canvas, 100.0, 200.0, finger: 2)
  tab.finger_up(finger: 1)
  tab.finger_up(finger: 2)
  expect progress(tab) == "84" and strokes(tab) == ["25 flaps", "25 kicks"]
}

test "the left button works Go back as it goes down, and Pause as it's let go" {
  set_time_limit(4m)
  tab = open_after([])
  count_frames(tab)
  fly(tab, hatchling_in_29, until: 254)
  tab.key_up("space")
  (before, was_on) = (strokes(tab), is_sound_on(tab))
  for label in ["Go back", "Pause", "Sound"] { tab.right_click(label) }
  expect progress(tab) == "87" and not tab.is_visible("Paused") and is_sound_on(tab) == was_on

  tab.hover("Go back")
  tab.pointer_down()
  expect progress(tab) == "84"
  tab.point_at(canvas, 100.0, 200.0)
  tab.pointer_up()
  expect progress(tab) == "84" and strokes(tab) == before

  tab.hover("Pause")
  tab.pointer_down()
  expect not tab.is_visible("Paused")
  tab.pointer_up()
  expect tab.is_visible("Paused")
  for name in ["p", "escape"] {
    tab.press(name)
    expect tab.is_visible("Paused") and strokes(tab) == before
  }
}
