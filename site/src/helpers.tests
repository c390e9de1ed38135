// Steps that the page's tests share.
import json
import test_tabs { BoundingBox, BrowserTab, css, open_blank_tab, wait }
import ./rules/growth { Halves }
import ./rules/journey { Day, Journey }

pub const canvas = css("canvas")
pub const card = css(".sheet")
pub const whole_page = css("html")

pub fn strokes(tab: BrowserTab) -> List<Text> { tab.texts(css(".effort small")) }
pub fn work(tab: BrowserTab) -> List<Text> { tab.texts(css(".effort strong")) }
pub fn progress(tab: BrowserTab) -> Text? { tab.attribute(css("progress"), "value") }
pub fn heading(tab: BrowserTab) -> List<Text> { tab.texts(css(".sheet hgroup > *")) }

pub fn day(eagle: Size, lion: Size, has_arrived: Bool = true) -> Day {
  Day { has_arrived, ticks: 3660, feathers: 10, dunkings: 1, work: Halves { eagle, lion } }
}

pub fn saved(days: [Day]) -> Text {
  var journey = Journey()
  for day in days { journey.sleep(day) }
  json.encode(journey)
}

// Opens the page after these days, small and at a low frame rate so that a whole day passes
// quickly. `phone` is the size of a touch screen to open it on.
pub fn open_after(days: [Day], phone: (Int, Int)? = none) -> BrowserTab {
  tab = open_blank_tab()
  if phone is not none {
    tab.add_touch_screen()

    // A test would otherwise wait on the sound that a finger can't start until it lifts.
    tab.store(:local, "muted", "true")
  }

  (width, height) = phone else (640, 400)
  tab.resize(width, height)
  tab.set_frame_rate(10)
  tab.store(:local, "journey", saved(days))
  tab.visit("/")
  tab
}

// Opens a second chick's morning, which has a best time to show, once its card has slid in.
pub fn open_on_day(number: Int, phone: (Int, Int)? = none) -> BrowserTab {
  tab = open_after(List.filled(7, day(1, 1)), phone: phone)
  tab.store(:local, "journey", saved(List.filled(number - 1, day(1, 1))))
  wait(1s)
  tab
}

// Starts the flight with one flap and one kick, and pauses it until its card has slid in.
pub fn start_and_pause(tab: BrowserTab) {
  tab.press("space")
  tab.press("p")
  wait(1s)
}

// Keeps to one slow beat, which is enough to get down the first stretch, until night falls.
pub fn fly_until_night(tab: BrowserTab) {
  for _ in 0..160 {
    if tab.count(css(".effort")) == 0 and tab.count(css("h1")) == 0 { break }
    tab.key_down("space")
    wait(300ms)
    tab.key_up("space")
    wait(200ms)
  }

  wait(2s)
}

pub fn rivals(tab: BrowserTab) -> List<Text> { tab.texts(css("[aria-label=Rivals] li")) }

// From here on, each frame is too long for the game, and so counts as exactly a tenth of a second.
pub fn count_frames(tab: BrowserTab) {
  tab.set_frame_rate(8)
  wait(1s)
}

pub fn pass_frames(count: Int) { wait(125ms * count) }

pub fn facts(tab: BrowserTab) -> List<Text> { tab.texts(css(".facts li")) }

// Saved records in which The First Hop has a best with no flight to show.
pub fn first_hop_record(ticks: Int, feathers: Int) -> Text {
  best = json.fill(`{"ticks": ?, "build": {"eagle": 1.0, "lion": 1.0}}`, ticks)
  `{"stretches": [["first_hop", {"best": ` + best + `, "feathers": ` + "{feathers}" + `}]]}`
}

// Three days from before there were records, which leave wings of 122% and legs of 112%.
pub const old_save: List<Day> = [
  day(1, 1),
  Day { ..day(1, 0, has_arrived: false), ticks: 75 * 120, feathers: 17 },
  Day { ..day(1, 1), ticks: 24 * 120, feathers: 9 },
]

pub const small_screens: List<(Int, Int)> = [
  (568, 260), (568, 320), (568, 351), (640, 280), (640, 360), (667, 320), (320, 450),
  (320, 568), (320, 601), (360, 560), (360, 640),
]

pub fn race_rows(tab: BrowserTab) -> List<Text> { tab.texts(css(".races tbody tr")) }
pub fn marks(tab: BrowserTab) -> Int { tab.count(css("[aria-label='Beats her time']")) }

// How far to the right each line on the map goes. The map is 400 wide.
pub fn map_lines(tab: BrowserTab) -> List<F64> {
  paths = ["eagle", "lion"].map(half => tab.attribute(css("path.{half}"), "d") else "")
  paths.join("").split('M').list()[1..].map(line => {
    ends = line.split('L').list().map(end => end.cut(',').0.to_float() else panic("no x in {line}"))
    ends[1] - ends[0]
  })
}

pub fn start_race(tab: BrowserTab, stretch: Str) {
  tab.click("Races")
  tab.click(stretch)
}

// Presses Tab until the target has the focus, and then Space.
pub fn choose_by_keys(tab: BrowserTab, target: Str) {
  for _ in 0..12 {
    if not tab.is_focused(target) { tab.press("tab") }
  }

  expect tab.is_focused(target)
  tab.press("space")
}

// Slides a finger up the card, from this far above its foot.
pub fn swipe_card(tab: BrowserTab, from: F64) {
  box = tab.bounding_box(card)
  x = box.x + box.width / 2.0
  tab.finger_down(whole_page, x, box.y + box.height - from)
  tab.finger_move(whole_page, x, box.y)
  tab.finger_up()
}

pub fn is_inside(inner: BoundingBox, outer: BoundingBox) -> Bool {
  outer.x <= inner.x
    and outer.y <= inner.y
    and inner.x + inner.width <= outer.x + outer.width
    and inner.y + inner.height <= outer.y + outer.height
}
