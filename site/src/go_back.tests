// What going back to a ledge does. How its button is worked is in tools.tests.
import test_tabs { BoundingBox, BrowserTab, css, wait }
import ./flights {
  fly, open_at_90_percent, going_back_twice, hatchling_in_29, out_of_puff, over_the_shelf,
}
import ./helpers {
  count_frames, day, facts, first_hop_record, is_inside, map_lines, old_save, open_after,
  pass_frames, progress, race_rows, rivals, small_screens, start_race, strokes, work,
}
import ./rules/journey { Day }

with test_tabs

// All that going back has to leave as it was.
fn tallies(tab: BrowserTab) -> List<Text> {
  tab.texts(css("#feathers, #daylight")) + strokes(tab) + work(tab)
}

test "each press of B goes back one ledge more, as far as the nest, and costs nothing" {
  set_time_limit(4m)
  tab = open_at_90_percent()
  before = tallies(tab)
  for percent in ["84", "75", "62", "56", "50", "0", "0"] {
    tab.press("b")
    expect progress(tab) == percent and tallies(tab) == before
  }
}

test "from over the long shelf B goes to the nest, and the feathers that were caught stay gone" {
  set_time_limit(4m)
  tab = open_after([])
  count_frames(tab)
  for _ in 0..2 {
    fly(tab, over_the_shelf)
    expect progress(tab) == "30" and tab.texts(css("#feathers")) == ["4/16 feathers"]
    tab.press("b")
    expect progress(tab) == "0" and tab.texts(css("#feathers")) == ["4/16 feathers"]
    pass_frames(10)
  }
}

test "Space stays down through B, and letting go then springs off the ledge" {
  set_time_limit(120s)
  tab = open_after([])
  count_frames(tab)
  fly(tab, hatchling_in_29, until: 75)
  expect strokes(tab) == ["3 flaps", "2 kicks"]
  tab.press("b")
  expect strokes(tab) == ["3 flaps", "2 kicks"] and progress(tab) == "0"
  tab.key_up("space")
  expect strokes(tab) == ["3 flaps", "3 kicks"]

  // A spring leaves at 3.6 m/s, and a kick at the air would leave the chick where it stood.
  pass_frames(5)
  expect progress(tab) == "2"
}

test "holding B goes back once, and B does nothing with Control, Alt or Command, or in a pause" {
  set_time_limit(4m)
  tab = open_at_90_percent()
  tab.key_down("b")
  for _ in 0..20 {
    pass_frames(1)
    tab.key_repeat("b")
  }

  tab.key_up("b")
  expect progress(tab) == "84"
  for keys in ["ctrl+b", "alt+b", "meta+b", "p", "b"] {
    tab.press(keys)
    expect progress(tab) == "84"
  }

  expect tab.is_visible("Paused")
  tab.key_down("up")
  tab.press("shift+b")
  expect progress(tab) == "75"
}

fn expect_b_to_do_nothing(tab: BrowserTab) {
  before = tab.screen()
  tab.press("b")
  pass_frames(2)
  expect tab.screen() == before
}

test "B does nothing on the title, the morning card, the list of races or a race's first card" {
  expect_b_to_do_nothing(open_after([]))
  tab = open_after([day(1, 1)])
  for choice in ["Races", "The First Hop"] {
    expect_b_to_do_nothing(tab)
    tab.click(choice)
  }

  expect_b_to_do_nothing(tab)
}

// The progress bar at each frame, as a chick that has jumped from its nest falls in the river.
fn fall_in(is_pressing_b: Bool) -> List<Text?> {
  tab = open_after([])
  count_frames(tab)
  fly(tab, hatchling_in_29, until: 4)
  var shown = List<Text?>()
  for frame in 4..30 {
    if is_pressing_b and 19 <= frame <= 25 { tab.press("b") }
    shown.push(progress(tab))
    pass_frames(1)
  }

  tab.close()
  shown
}

test "B in the river changes neither where nor when the chick climbs out" {
  set_time_limit(120s)
  plain = fall_in(false)
  expect plain[21] == "6" and plain[22] == "0"
  expect fall_in(true) == plain
}

fn fly_back_twice(tab: BrowserTab) {
  for (from, until) in [(0, 128), (128, 230)] {
    fly(tab, going_back_twice, from: from, until: until)
    tab.press("b")
  }

  fly(tab, going_back_twice, from: 230)
}

test "a day that goes back twice has no splashes, no lines for its jumps, and counts as any other" {
  set_time_limit(4m)
  tab = open_after([])
  tab.store(:local, "records", first_hop_record(26 * 120, 3))
  count_frames(tab)
  fly_back_twice(tab)
  wait(2s)
  expect facts(tab) == ["27.5 s (she took 23)", "10 of 16 feathers", "0 splashes"]

  // A bump on the cliff sets the chick back by 0.1, and the shorter jump would be 7 long.
  lines = map_lines(tab)
  expect lines.size > 200 and lines.filter(length => length < -0.2) == []
  expect_b_to_do_nothing(tab)
  tab.click("Wake up")
  tab.click("Races")
  expect race_rows(tab)[0] == "The First Hop 23 s 26.0 s wings 100% legs 100% 10 of 16"
}

test "a best that went back does so again after a reload, and arrives at its time" {
  set_time_limit(4m)
  tab = open_after([])
  count_frames(tab)
  fly_back_twice(tab)
  tab.store(:local, "journey", none)
  tab.reload()
  count_frames(tab)
  tab.press("space")
  pass_frames(274)
  expect rivals(tab) == ["Mother has arrived", "Your best is ahead"]
  pass_frames(1)
  expect rivals(tab) == ["Mother has arrived", "Your best has arrived"]
}

fn open_race(days: [Day], stretch: Str) -> BrowserTab {
  tab = open_after(days)
  count_frames(tab)
  start_race(tab, stretch)
  tab
}

test "in a race, a tap on Go back rests the chick on the ledge with its puff back" {
  set_time_limit(4m)
  tab = open_race([day(1, 1), day(1, 0), day(0, 0)], "The Long Water")
  fly(tab, out_of_puff, until: 157)
  tab.key_up("space")
  pass_frames(1)
  expect progress(tab) == "40" and tab.is_visible("Out of puff! Glide or land")
  before = tallies(tab)
  expect before[..4] == ["3/18 feathers", "60 s of daylight", "25 flaps", "25 kicks"]
  tab.tap("Go back")
  expect progress(tab) == "27" and tallies(tab) == before
  expect not tab.is_visible("Out of puff! Glide or land")
  pass_frames(10)
  expect progress(tab) == "27"
}

fn open_with_many_feathers() -> BrowserTab {
  tab = open_race(old_save, "The First Hop")
  fly(tab, flights.in_25_with_15, until: 203)
  expect tab.texts(css("#feathers")) == ["12/16 feathers"]
  tab
}

test "Go back, Pause and Sound fit beside the readout, and nothing there covers anything else" {
  set_time_limit(4m)
  tab = match each("day", "longest title", "widest figures") {
    "day" => open_after([])
    "longest title" => open_race(List.filled(4, day(1, 1)), "The Giant's Stair")
    else => open_with_many_feathers()
  }

  tab.press("up")
  widths = [320, 360, 440, 441, 600, 601, 800].map(width => (width, 700))
  for (width, height) in small_screens + widths {
    tab.resize(width, height)
    readout = tab.bounding_box(css(".readout"))
    parts = tab.bounding_boxes(css(".readout > *")).filter(box => box.width > 0.0)
    tools = ["Go back", "Pause", "Sound"].map(label => tab.bounding_box(label))
    expect parts.size >= 3 and parts.all(box => is_inside(box, readout))
    screen = BoundingBox { x: 0.0, y: 0.0, width: F64(width), height: F64(height) }
    expect tools.all(box => is_inside(box, screen) and box.width >= 38.0 and box.y == readout.y)
    expect tools.all(box => readout.x + readout.width < box.x)
    for boxes in [parts, tools + [readout, tab.bounding_box(css(".advice"))]] {
      for i, box in boxes { expect not boxes[..i].any(other => other.overlaps(box)) }
    }
  }
}
