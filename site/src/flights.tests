// Flights for the page's tests to fly with the keyboard. They were found by a search, to have just
// the times and feathers that the tests call for.
import test_tabs { BrowserTab }
import ./helpers { pass_frames }

// Space goes down and up in turn at the `beats`, and the flight is over after `frames`. Both are
// counted in tenths of a second, so the tab has to be counting frames.
pub data Plan { frames: Int, beats: List<Int> }

// Flies the part of the plan that's between two frames.
pub fn fly(tab: BrowserTab, plan: Plan, from: Int = 0, until: Int? = none) {
  end = until else plan.frames
  var now = from
  for i, beat in plan.beats {
    if not (from <= beat < end) { continue }
    pass_frames(beat - now)
    now = beat
    if i % 2 == 0 { tab.key_down("space") } else { tab.key_up("space") }
  }

  pass_frames(end - now)
  if end == plan.frames and plan.beats.size % 2 == 1 { tab.key_up("space") }
}

// The First Hop, for a hatchling. It catches 13 feathers.
pub const hatchling_in_29 = Plan {
  frames: 290,
  beats: [
    0, 3, 4, 60, 61, 78, 79, 97, 98, 118, 120, 133, 135, 141, 142, 158, 159, 161, 162, 163, 164,
    170, 171, 173, 174, 186, 187, 195, 197, 199, 201, 203, 204, 206, 208, 210, 212, 214, 216, 234,
    236, 240, 242, 248, 250, 263, 264, 271, 272, 289,
  ],
}
