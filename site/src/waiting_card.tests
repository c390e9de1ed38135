// Fingers and the mouse on a card that waits for a flight, whether it fits or has to be scrolled.
import test_tabs { css, wait }
import ./helpers {
  canvas, card, open_after, open_on_day, race_rows, strokes, swipe_card, whole_page,
}

with test_tabs

test "a press goes through a card that fits, and a tap or a click on one that doesn't also flies" {
  height = each(260, 150)
  tab = open_on_day(3, phone: (568, height))
  words = tab.bounding_box(css("h1"))
  (x, y, has_mouse) = (words.x + 20.0, words.y + 10.0, each(false, true))
  if has_mouse {
    tab.point_at(whole_page, x, y)
    tab.pointer_down()
  } else {
    tab.finger_down(whole_page, x, y)
    tab.finger_move(whole_page, x + 3.0, y - 3.0)
  }

  expect strokes(tab).join(", ") == if height == 260 { "1 flap, 0 kicks" } else { "" }
  if has_mouse { tab.pointer_up() } else { tab.finger_up() }
  expect strokes(tab) == ["1 flap", "1 kick"]
}

test "a button on a card that has been scrolled works, and starts no flight" {
  tab = open_on_day(3, phone: (568, 150))
  swipe_card(tab, 10.0)
  if each(false, true) { tab.click("Races") } else { tab.tap("Races") }
  expect race_rows(tab).size == 7 and strokes(tab) == []
}

test "a press on the canyon flaps and kicks while another finger is scrolling a card" {
  tab = open_on_day(3, phone: (568, 150))
  top = tab.bounding_box(css("h1")).y
  tab.finger_down(card, 100.0, 100.0, finger: 1)
  tab.finger_move(card, 100.0, 50.0, finger: 1)
  expect tab.bounding_box(css("h1")).y < top - 30.0
  tab.finger_down(canvas, 50.0, 100.0, finger: 2)
  tab.finger_up(finger: 1)
  expect strokes(tab) == ["1 flap", "0 kicks"]
  tab.finger_up(finger: 2)
  expect strokes(tab) == ["1 flap", "1 kick"]
}

test "on a title that's too tall, a left click starts the flight unless it slides over 10 pixels" {
  (slide, made) = each((10.0, "1 flap, 1 kick"), (11.0, ""))
  tab = open_after([])
  tab.resize(640, 625)
  wait(1s)
  words = tab.bounding_box(css(".blurb"))
  tab.right_click(css(".blurb"))
  expect strokes(tab) == []
  tab.point_at(whole_page, words.x + 20.0, words.y + 20.0)
  tab.pointer_down()
  tab.point_at(whole_page, words.x + 20.0, words.y + 20.0 - slide)
  expect strokes(tab) == [] and tab.bounding_box(css(".blurb")) == words
  tab.pointer_up()
  expect strokes(tab).join(", ") == made
}

test "on a title that's too tall, a touch that's interrupted starts no flight" {
  tab = open_after([], phone: (320, 400))
  wait(1s)
  tab.finger_down(css("h1"), 20.0, 20.0)
  tab.cancel_touch()
  expect strokes(tab) == []
  tab.tap(css("h1"))
  expect strokes(tab) == ["1 flap", "1 kick"]
}
