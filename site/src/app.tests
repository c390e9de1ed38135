import test_tabs { BrowserTab, css, open_blank_tab, open_tab, wait }
import ./helpers { canvas, day, open_after, progress, strokes, work }

with test_tabs

test "the first press starts the flight with a flap, and its release kicks" {
  tab = open_tab("/")
  expect tab.texts(css("h1")) == ["Half Eagle, Half Lion"]
  tab.key_down("space")
  expect tab.count(css("h1")) == 0
  expect strokes(tab) == ["1 flap", "0 kicks"] and work(tab) == ["Eagle 22 J", "Lion 0 J"]
  tab.key_up("space")
  expect strokes(tab) == ["1 flap", "1 kick"] and work(tab) == ["Eagle 22 J", "Lion 6 J"]
  expect tab.attribute(css("i.eagle"), "style") == "flex-grow: 22;"
  expect tab.attribute(css("i.lion"), "style") == "flex-grow: 6;"
}

test "a held key's repeats don't flap, and other keys do nothing" {
  tab = open_tab("/")
  tab.key_down("space")
  tab.key_repeat("space")
  tab.press("x")
  wait(200ms)
  tab.key_repeat("space")
  expect strokes(tab) == ["1 flap", "0 kicks"]
}

test "two keys and the mouse can overlap, and each gets its flap and its kick" {
  tab = open_tab("/")
  tab.key_down("space")
  tab.key_down("up")
  tab.point_at(canvas, 200.0, 300.0)
  tab.pointer_down()
  tab.key_up("space")
  expect strokes(tab) == ["3 flaps", "1 kick"]
  tab.pointer_up()
  tab.key_up("up")
  expect strokes(tab) == ["3 flaps", "3 kicks"]
}

test "a click on the title flaps, but a right click doesn't" {
  tab = open_tab("/")
  tab.right_click(canvas)
  expect tab.count(css("h1")) == 1
  tab.point_at(canvas, 950.0, 400.0)
  tab.pointer_down()
  expect strokes(tab) == ["1 flap", "0 kicks"]
}

test "a tap is one flap and one kick, and so is a touch that's interrupted" {
  tab = open_blank_tab()
  tab.add_touch_screen()
  tab.visit("/")
  tab.tap(canvas)
  expect strokes(tab) == ["1 flap", "1 kick"]
  tab.finger_down(canvas, 200.0, 300.0)
  tab.cancel_touch()
  expect strokes(tab) == ["2 flaps", "2 kicks"]
}

test "leaving the tab pauses and lets go, and the late release isn't a second kick" {
  tab = open_tab("/")
  tab.key_down("space")
  tab.hide()
  tab.show()
  expect tab.is_visible("Paused") and strokes(tab) == ["1 flap", "1 kick"]
  tab.key_repeat("space")
  tab.key_up("space")
  expect tab.is_visible("Paused") and strokes(tab) == ["1 flap", "1 kick"]
  tab.key_down("space")
  expect not tab.is_visible("Paused") and strokes(tab) == ["2 flaps", "1 kick"]
}

test "following the first hints leads off the ledge, into a glide and through the feathers" {
  set_time_limit(120s)
  tab = open_tab("/")
  tab.set_frame_rate(20)
  tab.key_down("space")
  wait(1s)
  expect tab.texts(css(".advice")) == ["Hold, and then let go to spring off the ledge."]
  expect progress(tab) == "0" and tab.texts(css("#feathers")) == ["0/16 feathers"]
  tab.key_up("space")
  wait(400ms)
  expect tab.texts(css(".advice")) == ["Press and hold to spread your wings and glide."]
  tab.key_down("space")
  wait(2s)
  expect tab.texts(css(".rhythm")) == ["Gliding"]

  // The chick is about 770 along a course of 8,060, which is past three of the feathers.
  expect progress(tab) == "9" and tab.texts(css("#feathers")) == ["3/16 feathers"]
}

test "daylight only runs down during the flight" {
  set_time_limit(120s)
  tab = open_tab("/")
  tab.set_frame_rate(10)
  wait(2s)
  tab.press("space")
  wait(2.5s)
  expect tab.texts(css("#daylight")) == ["73 s of daylight"]
  tab.press("escape")
  wait(3s)
  expect tab.is_visible("Paused") and tab.texts(css("#daylight")) == ["73 s of daylight"]
}

test "the rock lights up under coiled legs" {
  set_time_limit(120s)
  tab = open_tab("/")
  tab.set_frame_rate(10)
  tab.key_down("space")
  wait(3s)
  lit = tab.color_at(canvas, 278.0, 293.0)
  expect (lit.r, lit.g, lit.b) == (255, 248, 214)
}

// Whether any pixel in a line down through the chick's rump has the color of a lit rock.
fn is_rock_lit(tab: BrowserTab) -> Bool {
  pixels = List.filled_by(40, i => tab.color_at(canvas, 134.0, 125.0 + F64(i)))
  pixels.any(pixel => (pixel.r, pixel.g, pixel.b) == (255, 248, 214))
}

test "a rock that's just out of reach stays dark, and lights up once letting go would spring" {
  set_time_limit(120s)
  (time, is_lit, kick) = each((1.2s, false, "Lion 1 J"), (1.6s, true, "Lion 43 J"))

  // These wings lift the chick out of reach with one flap, and it glides back down to the ledge.
  tab = open_after(List.filled(6, day(1, 0)))
  tab.key_down("space")
  wait(time)
  expect is_rock_lit(tab) == is_lit
  tab.key_up("space")
  expect work(tab)[1] == kick
}

test "muting is remembered, and Space still flies after the button has been clicked" {
  tab = open_tab("/")
  expect tab.attribute("Sound", "aria-pressed") == "true"
  tab.click("Sound")
  tab.press("space")
  expect strokes(tab) == ["1 flap", "1 kick"]
  tab.reload()
  expect tab.attribute("Sound", "aria-pressed") == "false"
  tab.press("m")
  expect tab.attribute("Sound", "aria-pressed") == "true"
}

test "random clicks, keys and reloads never break the page" {
  set_time_limit(120s)
  tab = open_after([day(1, 3)])
  tab.run_random_steps(40)
}
