// Keys, the mouse and fingers on the canyon, on their way to becoming presses and releases. Those
// on the buttons in the corner are in tools.tests, and those on a card in waiting_card.tests.
import random
import test_tabs { BrowserTab, css, open_blank_tab, open_tab, wait }
import ./helpers { canvas, day, open_after, strokes, work }

with test_tabs

fn open_with_touch() -> BrowserTab { open_after([], phone: (640, 400)) }

test "the first press starts the flight with a flap, and its release kicks" {
  tab = open_tab("/")
  expect tab.texts(css("h1")) == ["Half Eagle, Half Lion"]
  tab.key_down("space")
  expect tab.count(css("h1")) == 0
  expect strokes(tab) == ["1 flap", "0 kicks"] and work(tab) == ["Eagle 22 J", "Lion 0 J"]
  tab.key_up("space")
  expect strokes(tab) == ["1 flap", "1 kick"] and work(tab) == ["Eagle 22 J", "Lion 6 J"]
  expect tab.attribute(css("i.eagle"), "style") == "flex-grow: 22;"
  expect tab.attribute(css("i.lion"), "style") == "flex-grow: 6;"
}

test "a held key's repeats don't flap, and other keys do nothing" {
  tab = open_tab("/")
  tab.key_down("space")
  tab.key_repeat("space")
  tab.press("x")
  wait(200ms)
  tab.key_repeat("space")
  expect strokes(tab) == ["1 flap", "0 kicks"]
}

test "two keys and the mouse can overlap, and each gets its flap and its kick" {
  tab = open_tab("/")
  tab.key_down("space")
  tab.key_down("up")
  tab.point_at(canvas, 200.0, 300.0)
  tab.pointer_down()
  tab.key_up("space")
  expect strokes(tab) == ["3 flaps", "1 kick"]
  tab.pointer_up()
  tab.key_up("up")
  expect strokes(tab) == ["3 flaps", "3 kicks"]
}

test "a click on the title flaps, but a right click doesn't" {
  tab = open_tab("/")
  tab.right_click(canvas)
  expect tab.count(css("h1")) == 1
  tab.point_at(canvas, 950.0, 400.0)
  tab.pointer_down()
  expect strokes(tab) == ["1 flap", "0 kicks"]
}

test "a tap is one flap and one kick, and so is a touch that's interrupted" {
  tab = open_blank_tab()
  tab.add_touch_screen()
  tab.visit("/")
  tab.tap(canvas)
  expect strokes(tab) == ["1 flap", "1 kick"]
  tab.finger_down(canvas, 200.0, 300.0)
  tab.cancel_touch()
  expect strokes(tab) == ["2 flaps", "2 kicks"]
}

test "leaving the tab pauses and lets go, and the late release isn't a second kick" {
  tab = open_tab("/")
  tab.key_down("space")
  tab.hide()
  tab.show()
  expect tab.is_visible("Paused") and strokes(tab) == ["1 flap", "1 kick"]
  tab.key_repeat("space")
  tab.key_up("space")
  expect tab.is_visible("Paused") and strokes(tab) == ["1 flap", "1 kick"]
  tab.key_down("space")
  expect not tab.is_visible("Paused") and strokes(tab) == ["2 flaps", "1 kick"]
}

test "two fingers that overlap each get a flap and a kick" {
  tab = open_with_touch()
  tab.finger_down(canvas, 100.0, 200.0, finger: 1)
  tab.finger_down(canvas, 200.0, 200.0, finger: 2)
  tab.finger_move(canvas, 130.0, 220.0, finger: 1)
  expect strokes(tab) == ["2 flaps", "0 kicks"]
  tab.finger_up(finger: 1)
  expect strokes(tab) == ["2 flaps", "1 kick"]
  tab.finger_up(finger: 2)
  expect strokes(tab) == ["2 flaps", "2 kicks"]
}

test "a drag that goes on through a pause isn't a new press" {
  tab = open_with_touch()
  tab.point_at(canvas, 50.0, 200.0)
  tab.pointer_down()
  tab.finger_down(canvas, 100.0, 200.0)
  tab.press("p")
  tab.point_at(canvas, 60.0, 220.0)
  tab.finger_move(canvas, 130.0, 220.0)
  expect tab.is_visible("Paused") and strokes(tab) == ["2 flaps", "2 kicks"]
}

test "losing the focus pauses and lets go, though the tab is still showing" {
  tab = open_with_touch()
  tab.key_down("space")
  tab.focus("Sound")
  wait(200ms)
  expect not tab.is_visible("Paused") and strokes(tab) == ["1 flap", "0 kicks"]

  // Sound is the last control, so Tab takes the focus out of the window.
  tab.press("tab")
  wait(200ms)
  expect tab.is_visible("Paused") and strokes(tab) == ["1 flap", "1 kick"]
}

test "a browser's shortcut doesn't flap, but a key that's let go under Control still kicks" {
  tab = open_with_touch()
  tab.key_down("space")
  (modifier, kicks) = each(("ctrl", "0 kicks"), ("alt", "0 kicks"), ("meta", "1 kick"))
  tab.press("{modifier}+up")
  expect strokes(tab) == ["1 flap", kicks]
  tab.key_down("ctrl")
  tab.key_up("space")
  expect strokes(tab) == ["1 flap", "1 kick"]
}

test "a key that's let go under Command kicks, though macOS never reports its release" {
  tab = open_with_touch()
  tab.key_down("space")
  tab.key_down("meta")
  tab.key_up("meta")
  expect strokes(tab) == ["1 flap", "1 kick"]
}

type Control = space | up | mouse | thumb | finger

fn push(tab: BrowserTab, control: Control) {
  match control {
    :space | :up => tab.key_down(control.name)
    :mouse => tab.pointer_down()
    :thumb => tab.finger_down(canvas, 100.0, 200.0, finger: 1)
    :finger => tab.finger_down(canvas, 150.0, 200.0, finger: 2)
  }
}

fn lift(tab: BrowserTab, control: Control) {
  match control {
    :space | :up => tab.key_up(control.name)
    :mouse => tab.pointer_up()
    :thumb => tab.finger_up(finger: 1)
    :finger => tab.finger_up(finger: 2)
  }
}

test "any mix of keys, mouse, fingers and pauses has one flap to a press and one kick to a flap" {
  set_time_limit(120s)
  var rng = random.new(each(1, 2, 3))
  tab = open_with_touch()
  tab.point_at(canvas, 50.0, 200.0)
  tab.press("space")

  // `down` is what the player's hands are on, and `owed` is those whose kicks are still to come.
  var down = Set<Control>(), owed = Set<Control>(), flaps = 1
  for _ in 0..60 {
    control = Control.all[rng.below(Control.all.size)]
    match rng.below(12) {
      0 => {
        // A release could go unheard after any of these, so no kick may still be owed.
        tab.press(["p", "escape", "meta"][rng.below(3)])
        owed = Set()
      }
      1 => {
        tab.hide()
        tab.show()
        owed = Set()
      }
      2 | 3 => if control is :space | :up and down.has(control) { tab.key_repeat(control.name) }
      _ if down.has(control) => {
        lift(tab, control)
        down.swap_remove(control)
        owed.swap_remove(control)
      }
      else => {
        push(tab, control)
        down.add(control)
        owed.add(control)
        flaps += 1
      }
    }

    kicks = flaps - owed.size
    expect strokes(tab) == [flaps.with_noun("flap", "flaps"), kicks.with_noun("kick", "kicks")]
  }
}

test "whatever has been clicked, Space then flies, and does nothing else" {
  set_time_limit(120s)
  var rng = random.new(each(1, 2, 3))
  tab = open_after([day(1, 0)])
  tab.press("space")
  for _ in 0..15 {
    tab.click("Pause")
    for _ in 0..rng.below(3) {
      click_any(tab, "main button", edit rng)
      if tab.count(css("dialog")) > 0 { click_any(tab, "dialog button", edit rng) }
    }

    sound = tab.attribute("Sound", "aria-pressed")
    tab.press("space")
    expect tab.is_visible("Pause") and tab.attribute("Sound", "aria-pressed") == sound
  }
}

fn click_any(tab: BrowserTab, selector: Str, edit rng: random.Rng) {
  labels = tab.texts(css(selector))
  tab.click(css(selector, text: labels[rng.below(labels.size)]))
  wait(200ms)
}
