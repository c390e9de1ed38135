// Every card's prompt and buttons can be reached, on any screen. All tests of a card's fit are
// here.
import test_tabs { BrowserTab, css, role, wait }
import ./flights { fly, in_25_with_15 }
import ./helpers {
  canvas, card, count_frames, day, facts, is_inside, old_save, open_after, open_on_day, race_rows,
  small_screens, start_and_pause, start_race, strokes, swipe_card,
}

with test_tabs

// A card's last part, its prompt and its buttons. Of the stretches to race, only the last counts.
const offers = css(".sheet > :last-child, .sheet :is(.prompt, footer button, tr:last-child button)")

// Whether the card is on the screen, with all that it offers in sight and nothing off to the side.
fn shows_whole(tab: BrowserTab) -> Bool {
  box = tab.bounding_box(card)
  is_inside(box, tab.bounding_box(canvas))
    and tab.bounding_boxes(offers).all(offer => is_inside(offer, box))
    and not tab.overflows_horizontally(css(".sheet, .readout"))
}

// At each size, `arrange` comes before the look.
fn expect_whole_on_small_screens(tab: BrowserTab, arrange: fn()) {
  wait(1s)
  for (width, height) in small_screens {
    tab.resize(width, height)
    arrange()
    expect shows_whole(tab)
  }
}

test "the title, each morning and their pauses show whole on the small screens" {
  set_time_limit(4m)
  number = each(1..=7)
  has_best = number > 1 or each(false, true)

  // A touch screen is the harder case, since its buttons are taller.
  phone = if number > 2 or each(false, true) { some((640, 400)) } else { none }
  tab = if has_best { open_on_day(number, phone: phone) } else { open_after([], phone: phone) }
  expect_whole_on_small_screens(tab, () => {})
  start_and_pause(tab)
  expect_whole_on_small_screens(tab, () => {})
}

test "on a narrow or a short screen, the title's blurb makes way for a best time" {
  has_best = each(false, true)
  tab = if has_best { open_on_day(1) } else { open_after([]) }
  for (width, height, has_room) in [
    (1280, 621, true), (601, 900, true), (1280, 620, false), (600, 900, false),
  ] {
    tab.resize(width, height)
    expect tab.is_visible(css(".blurb")) == (has_room or not has_best)
  }
}

test "a race's start, pause and finish show whole on the small screens" {
  set_time_limit(4m)
  tab = open_after(old_save)
  count_frames(tab)
  start_race(tab, "The First Hop")
  expect_whole_on_small_screens(tab, () => {})
  fly(tab, in_25_with_15, until: 203)
  tab.press("p")
  expect_whole_on_small_screens(tab, () => {})
  fly(tab, in_25_with_15, from: 203)
  expect_whole_on_small_screens(tab, () => {})
  tab.resize(568, 260)
  expect tab.is_visible(role(:img, "A map of this flight"))
}

test "on the small screens, the focus brings the ending's buttons into sight" {
  set_time_limit(120s)
  tab = open_after(List.filled(7, day(1, 1)))
  expect_whole_on_small_screens(tab, () => {
    tab.focus("Sound")
    tab.focus("Races")
  })
}

test "on the small screens, the list of races only scrolls down, and Back stays in sight" {
  set_time_limit(120s)
  tab = open_after(List.filled(7, day(1, 1)))
  tab.click("Races")
  expect_whole_on_small_screens(tab, () => {
    tab.focus("Back")
    tab.focus("The Eyrie")
    (box, table) = (tab.bounding_box(card), tab.bounding_box(css("table")))
    expect table.x + table.width <= box.x + box.width
    expect not box.overlaps(tab.bounding_box("Sound"))
  })
}

test "on a small phone on its side, a morning with a best time shows Races, which can be tapped" {
  tab = open_on_day(3, phone: (568, 260))
  expect facts(tab).last() == "Your best is 30.5 s" and shows_whole(tab)
  tab.tap("Races")
  expect race_rows(tab).size == 7 and strokes(tab) == []
}

test "on a still shorter phone, a paused race's buttons can be reached, and it stays paused" {
  tab = open_on_day(3, phone: (320, 400))
  start_race(tab, "The First Hop")
  start_and_pause(tab)
  if not shows_whole(tab) { swipe_card(tab, 100.0) }
  expect shows_whole(tab) and tab.is_visible("Race paused")
  expect strokes(tab) == ["1 flap", "1 kick"]
}

type Card = title | morning | paused | race_start | race_paused | race_end | night | ending | races

fn open_card(shown: Card, width: Int, height: Int) -> BrowserTab {
  number = match shown {
    :title => 1
    :ending | :races => 8
    else => 4
  }

  tab = open_on_day(number, phone: (width, height))
  if shown == :races { tab.press_in("Races", "enter") }
  if shown is :race_start | :race_paused | :race_end {
    tab.press_in("Races", "enter")
    tab.press_in("The First Hop", "enter")
  }

  if shown is :paused | :race_paused { start_and_pause(tab) }
  if shown is :race_end | :night {
    tab.press("space")
    wait(78s)
  }

  wait(1s)
  tab
}

test "on the two smallest phones, every card but the list of races opens with all that it offers" {
  set_time_limit(8m)
  (width, height) = each((568, 260), (320, 450))
  expect shows_whole(open_card(each(Card.all.filter(shown => shown != :races)), width, height))
}

test "on any screen, a finger or the mouse can reach all that a card offers, and starts no flight" {
  set_time_limit(8m)
  shown = each(Card.all)
  tab = open_card(shown, 480, 200)
  before = (tab.texts(css("h1")), strokes(tab))
  for (width, height) in [(568, 260), (320, 450), (640, 625), (480, 200), (280, 300)] {
    for has_mouse in [false, true] {
      // A card that fits is scrolled back to its top.
      tab.resize(1000, 1400)
      expect shows_whole(tab)
      tab.resize(width, height)
      wait(200ms)
      for turn in 0..6 {
        if shows_whole(tab) { break }

        // The swipes begin at different heights, so that some are on a button.
        if has_mouse {
          tab.scroll_by(if shown == :races { css("table") } else { card }, 0.0, 200.0)
        } else {
          swipe_card(tab, 20.0 + 15.0 * F64(turn))
        }

        wait(200ms)
        expect (tab.texts(css("h1")), strokes(tab)) == before
      }

      expect shows_whole(tab)
    }
  }
}
