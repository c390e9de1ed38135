import json
import test_tabs { BrowserTab, css, wait }
import ./flights { fly, hatchling_in_29 }
import ./helpers {
  count_frames, day, facts, first_hop_record, heading, open_after, pass_frames, rivals, saved,
  start_and_pause,
}

with test_tabs

// The ticks and the feathers that are saved for The First Hop.
fn saved_record(tab: BrowserTab) -> (Int, Int)? {
  records = json.decode<Records>(try tab.stored(:local, "records"))
  record = try records.get(:first_hop)
  (record.best.ticks, record.feathers)
}

fn hatch(tab: BrowserTab) {
  start_and_pause(tab)
  tab.click("Hatch a new chick")
  expect tab.has_text(css("dialog"), "Your records will be kept.")
  tab.click("Hatch")
}

test "a first arrival is saved at once, isn't a new best, and flies with the next chick" {
  set_time_limit(4m)
  tab = open_after([])
  count_frames(tab)
  fly(tab, hatchling_in_29)
  expect saved_record(tab) == (29 * 120, 13)
  wait(2s)
  expect facts(tab) == ["29.0 s (she took 23)", "13 of 16 feathers", "0 splashes"]
  tab.click("Wake up")
  hatch(tab)
  tab.reload()
  expect facts(tab) == ["Your best is 29.0 s"]
  count_frames(tab)
  tab.press("space")
  pass_frames(289)
  expect rivals(tab) == ["Mother has arrived", "Your best is ahead"]
  pass_frames(1)
  expect rivals(tab) == ["Mother has arrived", "Your best has arrived"]
}

test "a day is a new best if it's a tick quicker than the newest that's saved, but not if it ties" {
  set_time_limit(4m)
  (ticks, is_heard, is_best) = each((29 * 120 + 1, true, true), (29 * 120, false, false))
  tab = open_after([])
  count_frames(tab)
  fly(tab, hatchling_in_29, until: 100)
  tab.store(:local, "records", first_hop_record(ticks, 15), is_heard: is_heard)
  fly(tab, hatchling_in_29, from: 100)
  wait(2s)
  expect facts(tab).has("New best!") == is_best
  expect saved_record(tab) == (29 * 120, 15)
  expect (tab.stored(:local, "records") else "").contains("cues") == is_best
}

test "an arrival counts even if its day doesn't, because another tab has moved the journey on" {
  set_time_limit(4m)
  tab = open_after([])
  count_frames(tab)
  tab.store(:local, "journey", saved([day(1, 1)]), is_heard: false)
  fly(tab, hatchling_in_29)
  expect heading(tab) == ["Day 2 · Stretch 2 of 7", "Stepping Stones"]
  expect saved_record(tab) == (29 * 120, 13)
}

test "an old save's days outlive their chick as records, with no flight to show" {
  tab = open_after([day(1, 1), day(1, 1)])
  hatch(tab)
  tab.store(:local, "journey", saved([day(1, 1)]))
  tab.reload()
  expect facts(tab) == ["Wings 106%", "Legs 106%", "Your mother took 25 s", "Your best is 30.5 s"]
  tab.press("space")
  expect rivals(tab) == ["Mother is with you"]
}

test "records that there was no room for are saved once there is" {
  tab = open_after([])
  tab.store(:local, "journey", saved([day(1, 1)]), is_heard: false)
  tab.set_storage_full(true)
  tab.reload()
  start_and_pause(tab)
  tab.click("Hatch a new chick")
  tab.set_storage_full(false)
  tab.click("Hatch")
  tab.reload()
  expect facts(tab) == ["Your best is 30.5 s"]
}

test "a first visit saves nothing, and records that can't be read leave the journey's days" {
  tab = open_after([])
  expect tab.stored(:local, "records") is none
  tab.store(:local, "journey", saved([day(1, 1)]), is_heard: false)
  tab.store(:local, "records", `{"stretches": 7}`, is_heard: false)
  tab.reload()
  expect saved_record(tab) == (3660, 10)
}
