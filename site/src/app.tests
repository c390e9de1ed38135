// What the page shows in a flight.
import test_tabs { BrowserTab, css, open_tab, wait }
import ./helpers { canvas, day, open_after, progress, work }

with test_tabs

test "following the first hints leads off the ledge, into a glide and through the feathers" {
  set_time_limit(120s)
  tab = open_tab("/")
  tab.set_frame_rate(20)
  tab.key_down("space")
  wait(1s)
  expect tab.texts(css(".advice")) == ["Hold, and then let go to spring off the ledge."]
  expect progress(tab) == "0" and tab.texts(css("#feathers")) == ["0/16 feathers"]
  tab.key_up("space")
  wait(400ms)
  expect tab.texts(css(".advice")) == ["Press and hold to spread your wings and glide."]
  tab.key_down("space")
  wait(2s)
  expect tab.texts(css(".rhythm")) == ["Gliding"]

  // The chick is about 770 along a course of 8,060, which is past three of the feathers.
  expect progress(tab) == "9" and tab.texts(css("#feathers")) == ["3/16 feathers"]
}

test "daylight only runs down during the flight" {
  set_time_limit(120s)
  tab = open_tab("/")
  tab.set_frame_rate(10)
  wait(2s)
  tab.press("space")
  wait(2.5s)
  expect tab.texts(css("#daylight")) == ["73 s of daylight"]
  tab.press("escape")
  wait(3s)
  expect tab.is_visible("Paused") and tab.texts(css("#daylight")) == ["73 s of daylight"]
}

test "the rock lights up under coiled legs" {
  set_time_limit(120s)
  tab = open_tab("/")
  tab.set_frame_rate(10)
  tab.key_down("space")
  wait(3s)
  lit = tab.color_at(canvas, 278.0, 293.0)
  expect (lit.r, lit.g, lit.b) == (255, 248, 214)
}

// Whether any pixel in a line down through the chick's rump has the color of a lit rock.
fn is_rock_lit(tab: BrowserTab) -> Bool {
  pixels = List.filled_by(40, i => tab.color_at(canvas, 134.0, 125.0 + F64(i)))
  pixels.any(pixel => (pixel.r, pixel.g, pixel.b) == (255, 248, 214))
}

test "a rock that's just out of reach stays dark, and lights up once letting go would spring" {
  set_time_limit(120s)
  (time, is_lit, kick) = each((1.2s, false, "Lion 1 J"), (1.6s, true, "Lion 43 J"))

  // These wings lift the chick out of reach with one flap, and it glides back down to the ledge.
  tab = open_after(List.filled(6, day(1, 0)))
  tab.key_down("space")
  wait(time)
  expect is_rock_lit(tab) == is_lit
  tab.key_up("space")
  expect work(tab)[1] == kick
}

test "random clicks, keys and reloads never break the page" {
  set_time_limit(120s)
  tab = open_after([day(1, 3)])
  tab.run_random_steps(40)
}
