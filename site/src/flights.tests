// Flights for the page's tests to fly with the keyboard. They were found by a search, to have just
// the times and feathers that the tests call for.
import test_tabs { BrowserTab }
import ./helpers { count_frames, open_after, pass_frames, progress }

// Space goes down and up in turn at the `beats`, and the flight is over after `frames`. Both are
// counted in tenths of a second, so the tab has to be counting frames.
pub data Plan { frames: Int, beats: List<Int> }

// Flies the part of the plan that's between two frames.
pub fn fly(tab: BrowserTab, plan: Plan, from: Int = 0, until: Int? = none) {
  end = until else plan.frames
  var now = from
  for i, beat in plan.beats {
    if not (from <= beat < end) { continue }
    pass_frames(beat - now)
    now = beat
    if i % 2 == 0 { tab.key_down("space") } else { tab.key_up("space") }
  }

  pass_frames(end - now)
  if end == plan.frames and plan.beats.size % 2 == 1 { tab.key_up("space") }
}

// The First Hop, for a hatchling. It catches 13 feathers.
pub const hatchling_in_29 = Plan {
  frames: 290,
  beats: [
    0, 3, 4, 60, 61, 78, 79, 97, 98, 118, 120, 133, 135, 141, 142, 158, 159, 161, 162, 163, 164,
    170, 171, 173, 174, 186, 187, 195, 197, 199, 201, 203, 204, 206, 208, 210, 212, 214, 216, 234,
    236, 240, 242, 248, 250, 263, 264, 271, 272, 289,
  ],
}

// A hatchling that's over the water before The First Hop's finish, with Space down.
pub fn open_at_90_percent() -> BrowserTab {
  tab = open_after([])
  count_frames(tab)
  fly(tab, hatchling_in_29, until: 265)
  expect progress(tab) == "90"
  tab
}

// A hatchling's first 30% of The First Hop, which catches the first four feathers and no others.
pub const over_the_shelf = Plan {
  frames: 104,
  beats: [0, 6, 7, 45, 47, 53, 55, 60, 62, 67, 69, 73, 75, 80, 82, 87, 89, 93, 95, 100, 102],
}

// A hatchling that goes back at frames 128 and 230 stays dry, and arrives with 10 feathers. The
// first jump is only 155 long, so it's only `skip_to` that keeps it off the map.
pub const going_back_twice = Plan {
  frames: 275,
  beats: [
    0, 7, 8, 59, 60, 78, 79, 96, 98, 131, 133, 154, 158, 173, 180, 187, 192, 194, 197, 199, 200,
    213, 214, 231, 237, 274,
  ],
}

// The First Hop, on wings of 122% and legs of 112%. Each is named for its seconds and its feathers.
pub const in_24_with_3 = Plan {
  frames: 240,
  beats: [
    0, 9, 10, 65, 66, 68, 70, 71, 72, 73, 75, 77, 78, 79, 80, 100, 101, 114, 115, 141, 142, 169,
    170, 177, 179, 181, 183, 187, 188, 209, 210, 238,
  ],
}

pub const in_25_with_15 = Plan {
  frames: 250,
  beats: [
    0, 5, 6, 9, 11, 12, 13, 15, 16, 72, 73, 96, 97, 119, 120, 145, 146, 159, 161, 163, 165, 167,
    169, 171, 173, 191, 193, 202, 203, 204, 206, 243, 245,
  ],
}

pub const in_26_with_4 = Plan {
  frames: 260,
  beats: [
    0, 2, 3, 8, 9, 10, 11, 14, 15, 19, 20, 81, 82, 99, 100, 102, 103, 105, 107, 108, 109, 110, 112,
    113, 114, 117, 118, 124, 125, 187, 188, 196, 198, 200, 202, 205, 206, 232, 233,
  ],
}

pub const in_28_with_12 = Plan {
  frames: 280,
  beats: [
    0, 4, 6, 8, 10, 15, 16, 17, 18, 23, 24, 26, 27, 28, 29, 30, 31, 68, 69, 81, 82, 100, 102, 103,
    104, 125, 126, 147, 149, 164, 165, 181, 182, 184, 186, 188, 190, 192, 194, 196, 198, 211, 213,
    221, 223, 231, 233, 270, 271, 272, 273,
  ],
}

pub const sunset_with_14 = Plan {
  frames: 750,
  beats: [
    0, 8, 10, 12, 13, 14, 15, 17, 18, 23, 24, 73, 74, 97, 98, 120, 121, 146, 147, 162, 164, 166,
    168, 170, 171, 182, 183, 225,
  ],
}

// If the up arrow is held from frame 20 to frame 24 as well, this has a splash and 8 feathers.
pub const with_a_splash = Plan {
  frames: 284,
  beats: [
    0, 6, 7, 9, 10, 12, 13, 38, 39, 57, 58, 61, 62, 75, 76, 82, 83, 97, 98, 100, 101, 103, 104, 105,
    108, 109, 110, 111, 112, 117, 118, 121, 122, 131, 133, 134, 135, 150, 152, 161, 163, 168, 170,
    172, 173, 175, 177, 179, 182, 184, 185, 187, 189, 190, 193, 195, 196, 200, 202, 205, 207, 213,
    214, 217, 218, 220, 222, 224, 227, 229, 231, 233, 236, 238, 239, 252, 253, 269, 270, 271, 272,
  ],
}

// The Long Water, on wings of 117% and legs of 106%, until the chick is out of puff at 40%.
pub const out_of_puff = Plan {
  frames: 158,
  beats: [
    0, 8, 9, 96, 99, 100, 101, 102, 103, 104, 105, 106, 107, 109, 111, 113, 114, 115, 116, 118, 119,
    120, 121, 123, 124, 125, 126, 127, 128, 129, 132, 133, 136, 137, 139, 140, 141, 144, 145, 146,
    148, 149, 150, 151, 152, 153, 154, 155, 156, 157,
  ],
}

// The Eyrie, after seven evenly split nights.
pub const eyrie_in_31 = Plan {
  frames: 310,
  beats: [
    0, 10, 11, 32, 33, 35, 36, 53, 61, 79, 84, 123, 124, 142, 152, 168, 175, 215, 221, 286, 287,
    296, 297, 309,
  ],
}
