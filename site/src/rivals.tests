// The pale chicks that fly with the player.
import test_tabs { BrowserTab, css, wait }
import ./helpers { canvas, count_frames, day, open_after, pass_frames, rivals, strokes, work }

with test_tabs

test "the mother flies the first day in 23 seconds, and none of her strokes or feathers count" {
  set_time_limit(120s)
  tab = open_after([])
  count_frames(tab)
  tab.press("space")
  expect rivals(tab) == ["Mother is with you"]
  pass_frames(50)
  expect strokes(tab) == ["1 flap", "1 kick"] and work(tab) == ["Eagle 22 J", "Lion 6 J"]
  expect tab.texts(css("#feathers")) == ["0/16 feathers"]
  pass_frames(179)
  expect rivals(tab) == ["Mother is ahead"]
  pass_frames(2)
  expect rivals(tab) == ["Mother has arrived"]
}

test "she waits for the first press, stops in a pause, and starts over with the player" {
  set_time_limit(120s)
  tab = open_after(List.filled(6, day(1, 1)))
  count_frames(tab)
  tab.press("space")
  pass_frames(20)
  tab.press("p")
  tab.click("Start the day again")
  pass_frames(20)
  tab.press("space")
  expect rivals(tab) == ["Mother is with you"]
  pass_frames(100)
  tab.press("p")
  pass_frames(20)
  tab.press("space")
  pass_frames(239)
  expect rivals(tab) == ["Mother is ahead"]
  pass_frames(2)
  expect rivals(tab) == ["Mother has arrived"]
}

// Whether a line down the canvas crosses the color of a rival's tag.
fn has_tag_at(tab: BrowserTab, x: F64) -> Bool {
  pixels = List.filled_by(70, i => tab.color_at(canvas, x, 120.0 + 3.0 * F64(i)))
  pixels.any(pixel => (pixel.r, pixel.g, pixel.b) == (0x46, 0x32, 0x4c))
}

test "once she's off the screen, an arrow at its edge points to her" {
  set_time_limit(120s)
  tab = open_after([])
  tab.press("space")
  wait(1s)
  expect not has_tag_at(tab, 629.0)
  wait(5s)
  expect has_tag_at(tab, 629.0)
}
