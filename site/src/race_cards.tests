import test_tabs { BrowserTab, css, open_tab, role, wait }
import ./flights { Plan, fly }
import ./helpers {
  canvas, choose_by_keys, count_frames, day, facts, first_hop_record, heading, old_save, open_after,
  pass_frames, race_rows, rivals, saved, start_and_pause, start_race, strokes,
}

with test_tabs

fn gaps(tab: BrowserTab) -> List<Text> { tab.texts(css(".gaps p")) }

// Races down The First Hop from the list, and waits on the race's card.
fn race(tab: BrowserTab, plan: Plan) {
  tab.click("The First Hop")
  fly(tab, plan)
  wait(2s)
}

fn first_row(tab: BrowserTab) -> Text {
  tab.click("Back to the races")
  race_rows(tab)[0]
}

test "a race is marked as one, waits for a press, and is flown at the chick's present strength" {
  tab = open_after(old_save)
  (stretch, par, best) = each(("The First Hop", 23, "30.5"), ("Stepping Stones", 25, "24.0"))
  start_race(tab, stretch)
  wait(2s)
  expect heading(tab) == ["Race", stretch]
  expect facts(tab)
    == ["Wings 122%", "Legs 112%", "Your mother took {par} s", "Your best is {best} s"]
  expect tab.texts(css("#daylight")) == ["75 s of daylight"]
  tab.key_down("space")
  expect strokes(tab) == ["1 flap", "0 kicks"] and rivals(tab) == ["Mother is with you"]
  expect tab.texts(css(".readout b")) == ["Race"]
  tab.key_up("space")
  tab.reload()
  expect heading(tab) == ["Day 4 · Stretch 3 of 7", "The Long Water"]
  tab.press("space")
  expect tab.texts(css(".readout b")) == []
}

test "races set each record by itself and leave the journey alone, and a new chick flies against them" {
  set_time_limit(8m)
  tab = open_after(old_save)
  count_frames(tab)
  tab.click("Races")
  race(tab, flights.in_26_with_4)
  expect heading(tab) == ["Race · The First Hop", "New best!"]
  expect facts(tab) == ["26.0 s", "4 of 16 feathers"]
    and tab.is_visible(role(:img, "A map of this flight"))
  expect gaps(tab) == ["3.0 s behind your mother", "4.5 s ahead of your earlier best"]
  expect first_row(tab) == "The First Hop 23 s 26.0 s wings 122% legs 112% 10 of 16"
  race(tab, flights.in_28_with_12)
  expect heading(tab) == ["Race · The First Hop", "Finished"]
  expect gaps(tab) == ["5.0 s behind your mother", "2.0 s behind your earlier best"]
  expect first_row(tab) == "The First Hop 23 s 26.0 s wings 122% legs 112% 12 of 16"
  tab.click("The First Hop")
  fly(tab, flights.sunset_with_14, until: 740)
  expect tab.texts(css("#feathers")) == ["14/16 feathers"]
  wait(4s)
  expect heading(tab) == ["Race · The First Hop", "The sun set first"] and gaps(tab) == []
  expect first_row(tab) == "The First Hop 23 s 26.0 s wings 122% legs 112% 12 of 16"
  tab.click("Back")
  expect heading(tab) == ["Day 4 · Stretch 3 of 7", "The Long Water"]
  expect facts(tab)[..2] == ["Wings 122%", "Legs 112%"]
  expect tab.stored(:local, "journey") == saved(old_save)

  start_and_pause(tab)
  tab.click("Hatch a new chick")
  tab.click("Hatch")
  tab.reload()
  expect not tab.is_visible("Races")

  // On any wings but those that flew it, the best wouldn't arrive at its time.
  count_frames(tab)
  fly(tab, flights.hatchling_in_29, until: 259)
  expect rivals(tab) == ["Mother has arrived", "Your best is ahead"]
  fly(tab, flights.hatchling_in_29, from: 259, until: 260)
  expect rivals(tab) == ["Mother has arrived", "Your best has arrived"]
  fly(tab, flights.hatchling_in_29, from: 260)
  wait(2s)
  expect facts(tab) == ["29.0 s (she took 23)", "13 of 16 feathers", "0 splashes"]
  tab.click("Wake up")
  expect facts(tab).last() == "Your best is 24.0 s"
  tab.click("Races")
  expect race_rows(tab)[1] == "Stepping Stones 25 s 24.0 s wings 117% legs 106% 9 of 18"
  expect tab.is_disabled("Stepping Stones")
}

test "a race that beats her time but not the best says so, and Escape leaves its card up" {
  set_time_limit(4m)
  tab = open_after(List.filled(7, day(1, 1)))
  count_frames(tab)
  start_race(tab, "The Eyrie")
  fly(tab, flights.eyrie_in_31)
  wait(2s)
  expect heading(tab)[1] == "You beat her time!" and facts(tab)[0] == "31.0 s"
  expect gaps(tab) == ["3.0 s ahead of your mother", "0.5 s behind your earlier best"]
  shown = tab.screen()
  tab.press("escape")
  expect tab.screen() == shown
}

// Calls `look` every second or so, and pauses for ten seconds on the way if it's told to.
fn fly_with_two_buttons(tab: BrowserTab, has_pause: Bool, look: fn()) {
  plan = flights.with_a_splash
  var now = 0
  for frame in [20, 24, 39, 70, 100, 130, 160, 190, 220, 250, 280] {
    fly(tab, plan, from: now, until: frame)
    now = frame
    look()
    if frame == 20 { tab.key_down("up") }
    if frame == 24 { tab.key_up("up") }

    // No button is down here, and the next press is due.
    if frame == 39 and has_pause {
      tab.press("p")
      wait(10s)
      look()
    }
  }

  fly(tab, plan, from: now)
  wait(2s)
}

test "the same presses keep pace with Your best through a splash, two buttons and a pause, and tie" {
  set_time_limit(8m)
  tab = open_after(old_save)
  count_frames(tab)
  start_race(tab, "The First Hop")
  fly_with_two_buttons(tab, false, () => {})
  expect facts(tab) == ["28.3 s", "8 of 16 feathers"]
  record = tab.stored(:local, "records")
  tab.reload()
  count_frames(tab)
  start_race(tab, "The First Hop")
  fly_with_two_buttons(tab, true, () => { expect rivals(tab)[1] == "Your best is with you" })
  expect facts(tab) == ["28.3 s", "8 of 16 feathers"]
  expect heading(tab)[1] == "Finished" and gaps(tab)[1] == "Level with your earlier best"
  expect tab.stored(:local, "records") == record
}

test "two tabs that race at once each keep what the other has won" {
  set_time_limit(8m)
  one = open_after(old_save)
  one.store(:local, "records", first_hop_record(26 * 120, 12))
  other = open_tab("/")
  other.resize(640, 400)
  for tab in [one, other] {
    count_frames(tab)
    start_race(tab, "The First Hop")
  }

  fly(other, flights.in_25_with_15, until: 73)
  other.press("p")
  paused = other.screen()
  fly(one, flights.in_24_with_3)
  expect facts(one) == ["24.0 s", "3 of 16 feathers"]
  expect other.screen() == paused
  fly(other, flights.in_25_with_15, from: 73)
  expect facts(other) == ["25.0 s", "15 of 16 feathers"]
  expect gaps(other)[1] == "1.0 s behind your earlier best"
  for tab in [one, other] {
    tab.reload()
    tab.click("Races")
    expect race_rows(tab)[0] == "The First Hop 23 s 24.0 s wings 122% legs 112% 15 of 16"
  }
}

test "by keys alone, a race can be chosen, started again and left, which records nothing" {
  set_time_limit(120s)
  tab = open_after(old_save)
  records = tab.stored(:local, "records")
  choose_by_keys(tab, "Races")
  choose_by_keys(tab, "Stepping Stones")
  expect strokes(tab) == ["0 flaps", "0 kicks"]
  tab.press("space")
  wait(1s)
  tab.press("escape")
  expect tab.texts(css(".sheet button")) == ["Race again", "Back to the races"]
  choose_by_keys(tab, "Race again")
  expect heading(tab) == ["Race", "Stepping Stones"] and strokes(tab) == ["0 flaps", "0 kicks"]
  tab.press("space")
  expect rivals(tab) == ["Mother is with you"]
  tab.press("p")
  choose_by_keys(tab, "Back to the races")
  tab.press("escape")
  expect heading(tab) == ["Day 4 · Stretch 3 of 7", "The Long Water"]
  expect tab.stored(:local, "records") == records
}

test "a chick that another tab has replaced doesn't go on racing" {
  tab = open_after(old_save)
  start_race(tab, "Stepping Stones")
  tab.key_down("space")
  tab.store(:local, "journey", saved([]))
  expect tab.texts(css("h1")) == ["Half Eagle, Half Lion"]
}

// Flies a race to its finish, with Space still down, on a phone's screen.
fn open_at_finish() -> BrowserTab {
  tab = open_after(old_save)
  tab.store(:local, "muted", "true")
  tab.resize(390, 700)
  count_frames(tab)
  start_race(tab, "The First Hop")
  fly(tab, flights.in_25_with_15, until: 249)
  pass_frames(1)
  tab
}

test "taps that run on past the finish don't work the card, and Race again then starts afresh" {
  set_time_limit(4m)
  (target, taps) = each(("space", 5), ("Race again", 5), ("Back to the races", 12))
  tab = open_at_finish()
  tab.key_up("space")
  for _ in 0..taps {
    if target == "space" {
      tab.press("space")
    } else {
      box = tab.bounding_box(target)
      tab.finger_down(canvas, box.x + box.width / 2.0, box.y + box.height / 2.0)
      tab.finger_up()
    }

    pass_frames(3)
    expect heading(tab) == ["Race · The First Hop", "New best!"]
  }

  wait(3s)
  expect heading(tab) == ["Race · The First Hop", "New best!"]
  if target == "space" { tab.press("space") } else { tab.tap("Race again") }
  expect strokes(tab) == ["0 flaps", "0 kicks"]
  tab.key_down("space")
  expect strokes(tab) == ["1 flap", "0 kicks"]
}

test "a glide that's held past the finish keeps the card waiting, unless its release can't be heard" {
  set_time_limit(4m)
  tab = open_at_finish()
  wait(3s)
  tab.key_repeat("space")
  tab.key_up("space")
  tab.key_down("space")
  wait(3s)
  expect tab.is_disabled("Race again")
  tab.hide()
  tab.show()
  wait(2s)
  tab.key_repeat("space")
  tab.key_up("space")
  expect tab.is_focused("Race again")
  choose_by_keys(tab, "Back to the races")
  expect race_rows(tab).size == 7
}
