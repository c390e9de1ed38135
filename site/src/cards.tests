// Every card's prompt and buttons can be reached, on any screen.
import test_tabs { BoundingBox, BrowserTab, css, wait }
import ./helpers {
  canvas, facts, is_inside, open_on_day, race_rows, start_and_pause, start_race, strokes,
}

with test_tabs

const card = css(".sheet")
const whole_page = css("html")

fn shows_whole(tab: BrowserTab) -> Bool {
  offers = tab.bounding_boxes(css(".sheet :is(.prompt, footer button, tr:last-child button)"))
  offers.all(box => is_inside(box, tab.bounding_box(card)))
    and is_inside(tab.bounding_box(card), tab.bounding_box(canvas))
}

// Slides a finger up the card, from this far above its foot.
fn swipe(tab: BrowserTab, from: F64) {
  box = tab.bounding_box(card)
  x = box.x + box.width / 2.0
  tab.finger_down(whole_page, x, box.y + box.height - from)
  tab.finger_move(whole_page, x, box.y)
  tab.finger_up()
}

test "on a small phone on its side, a morning with a best time shows Races, which can be tapped" {
  tab = open_on_day(3, phone: (568, 260))
  expect facts(tab).last() == "Your best is 30.5 s" and shows_whole(tab)
  tab.tap("Races")
  expect race_rows(tab).size == 7 and strokes(tab) == []
}

test "on a small upright phone, the pause card shows its prompt and both buttons" {
  tab = open_on_day(3, phone: (320, 450))
  start_and_pause(tab)
  expect tab.texts(css(".sheet button")) == ["Start the day again", "Hatch a new chick"]
  expect shows_whole(tab)
}

test "on a still shorter phone, a paused race's buttons can be reached, and it stays paused" {
  tab = open_on_day(3, phone: (320, 400))
  start_race(tab, "The First Hop")
  start_and_pause(tab)
  if not shows_whole(tab) { swipe(tab, 100.0) }
  expect shows_whole(tab) and tab.is_visible("Race paused")
  expect strokes(tab) == ["1 flap", "1 kick"]
}

type Card = title | morning | paused | race_start | race_paused | race_end | night | ending | races

fn open_card(shown: Card, width: Int, height: Int) -> BrowserTab {
  number = match shown {
    :title => 1
    :ending | :races => 8
    else => 4
  }

  tab = open_on_day(number, phone: (width, height))
  if shown == :races { tab.press_in("Races", "enter") }
  if shown is :race_start | :race_paused | :race_end {
    tab.press_in("Races", "enter")
    tab.press_in("The First Hop", "enter")
  }

  if shown is :paused | :race_paused { start_and_pause(tab) }
  if shown is :race_end | :night {
    tab.press("space")
    wait(78s)
  }

  wait(1s)
  tab
}

test "on the two smallest phones, every card but the list of races opens with all that it offers" {
  set_time_limit(8m)
  (width, height) = each((568, 260), (320, 450))
  expect shows_whole(open_card(each(Card.all.filter(shown => shown != :races)), width, height))
}

test "on any screen, a finger or the mouse can reach all that a card offers, and starts no flight" {
  set_time_limit(8m)
  shown = each(Card.all)
  tab = open_card(shown, 480, 200)
  before = (tab.texts(css("h1")), strokes(tab))
  for (width, height) in [(568, 260), (320, 450), (640, 625), (480, 200), (280, 300)] {
    for has_mouse in [false, true] {
      // A card that fits is scrolled back to its top.
      tab.resize(1000, 1400)
      expect shows_whole(tab)
      tab.resize(width, height)
      wait(200ms)
      for turn in 0..6 {
        if shows_whole(tab) { break }

        // The swipes begin at different heights, so that some are on a button.
        if has_mouse {
          tab.scroll_by(if shown == :races { css("table") } else { card }, 0.0, 200.0)
        } else {
          swipe(tab, 20.0 + 15.0 * F64(turn))
        }

        wait(200ms)
        expect (tab.texts(css("h1")), strokes(tab)) == before
      }

      expect shows_whole(tab)
    }
  }
}

test "a press goes through a card that fits, and a tap or a click on one that doesn't also flies" {
  height = each(260, 150)
  tab = open_on_day(3, phone: (568, height))
  words = tab.bounding_box(css("h1"))
  (x, y, has_mouse) = (words.x + 20.0, words.y + 10.0, each(false, true))
  if has_mouse {
    tab.point_at(whole_page, x, y)
    tab.pointer_down()
  } else {
    tab.finger_down(whole_page, x, y)
    tab.finger_move(whole_page, x + 3.0, y - 3.0)
  }

  expect strokes(tab).join(", ") == if height == 260 { "1 flap, 0 kicks" } else { "" }
  if has_mouse { tab.pointer_up() } else { tab.finger_up() }
  expect strokes(tab) == ["1 flap", "1 kick"]
}

test "a button on a card that has been scrolled works, and starts no flight" {
  tab = open_on_day(3, phone: (568, 150))
  swipe(tab, 10.0)
  if each(false, true) { tab.click("Races") } else { tab.tap("Races") }
  expect race_rows(tab).size == 7 and strokes(tab) == []
}

test "a press on the canyon flaps and kicks while another finger is scrolling a card" {
  tab = open_on_day(3, phone: (568, 150))
  top = tab.bounding_box(css("h1")).y
  tab.finger_down(card, 100.0, 100.0, finger: 1)
  tab.finger_move(card, 100.0, 50.0, finger: 1)
  expect tab.bounding_box(css("h1")).y < top - 30.0
  tab.finger_down(canvas, 50.0, 100.0, finger: 2)
  tab.finger_up(finger: 1)
  expect strokes(tab) == ["1 flap", "0 kicks"]
  tab.finger_up(finger: 2)
  expect strokes(tab) == ["1 flap", "1 kick"]
}
