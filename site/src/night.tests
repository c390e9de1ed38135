import test_tabs { BrowserTab, css, wait }
import ./helpers {
  canvas, count_frames, day, facts, fly_until_night, heading, map_lines, open_after, pass_frames,
  saved, strokes, work,
}

with test_tabs

fn map_coordinate(tab: BrowserTab, name: Str) -> F64 {
  tab.attribute(css("circle"), name)?.to_float() else panic("the map's dot has no {name}")
}

test "only a time under the mother's beats it" {
  expect headline(Day { ..day(1, 1), ticks: 25 * 120 - 1 }, :stones) == "You beat her time!"
  expect headline(Day { ..day(1, 1), ticks: 25 * 120 }, :stones) == "Safe at her side"
}

test "at sunset the day's work becomes growth, which makes the next day's strokes stronger" {
  set_time_limit(120s)
  tab = open_after([])

  // The chick makes one small hop, and then sits until sunset.
  tab.press("space")
  expect work(tab) == ["Eagle 22 J", "Lion 6 J"]
  wait(78s)
  expect heading(tab) == ["Night 1 · The First Hop", "The sun set first"]
  expect tab.texts(css(".facts li")) == ["75.0 s", "0 of 16 feathers", "0 splashes"]

  // The map has the one spring, 233 from the left of a map that's 8,560 wide and 1,000 high.
  expect tab.count(css("circle")) == 1
  expect map_coordinate(tab, "cx").is_near(233.0 / 8560.0 * 400.0, 0.01)
  expect map_coordinate(tab, "cy").is_near(0.57 * 80.0, 0.01)

  // 22 of 28 joules is 79%. A strength is 1 + 1.2 × points / (points + 900).
  expect tab.texts(css(".growth .eagle > *"))
    == ["Eagle +79", "22 J of flapping", "Wings 100% → 110%"]
  expect tab.texts(css(".growth .lion > *")) == ["Lion +21", "6 J of kicking", "Legs 100% → 103%"]

  // The Space that wakes the chick isn't also a flap.
  tab.press("space")
  expect heading(tab) == ["Day 2 · Stretch 1 of 7", "The First Hop"]
  tab.press("space")
  expect strokes(tab) == ["1 flap", "1 kick"] and work(tab) == ["Eagle 26 J", "Lion 6 J"]
}

test "a night after one jump into the river has one splash, and no line back to the nest" {
  set_time_limit(120s)
  tab = open_after([])
  count_frames(tab)
  tab.key_down("space")
  pass_frames(3)
  tab.key_up("space")
  pass_frames(750)
  wait(2s)
  expect heading(tab)[1] == "The sun set first"
  expect facts(tab) == ["75.0 s", "1 of 16 feathers", "1 splash"]
  expect tab.texts(css(".growth .eagle > *"))[..2] == ["Eagle +31", "22 J of flapping"]
  expect tab.texts(css(".growth .lion > *"))[..2] == ["Lion +69", "48 J of kicking"]
  lines = map_lines(tab)
  expect lines.size > 10 and lines.all(length => length >= 0.0)
}

test "reaching her leads on to the next stretch, and a reload at night grows the chick only once" {
  set_time_limit(4m)
  tab = open_after([])
  fly_until_night(tab)
  expect heading(tab) == ["Night 1 · The First Hop", "Safe at her side"]
  tab.reload()
  expect heading(tab) == ["Day 2 · Stretch 2 of 7", "Stepping Stones"]
}

test "a key that's still down at nightfall doesn't skip the night, or carry into the morning" {
  set_time_limit(120s)
  tab = open_after([])
  tab.key_down("space")
  wait(78s)
  tab.key_repeat("space")
  tab.key_up("space")
  tab.press("up")
  expect tab.texts(css(".growth strong")) == ["Eagle +100", "Lion +0"]
  expect tab.attribute(css("path.lion"), "d") == "" and tab.attribute(css("path.eagle"), "d") != ""
  tab.click("Wake up")
  tab.key_down("space")
  expect strokes(tab) == ["1 flap", "0 kicks"]
}

test "a beat that runs on into the dusk doesn't turn the sound back on" {
  set_time_limit(120s)
  tab = open_after([])
  tab.click("Sound")
  tab.press("space")
  wait(76s)
  tab.press("space")
  expect tab.count(css(".effort, .sheet")) == 0
  expect tab.attribute("Sound", "aria-pressed") == "false"
}

test "the morning shows the strengths that the saved nights add up to" {
  tab = open_after([day(900, 100), day(10, 30, has_arrived: false)])
  expect heading(tab) == ["Day 3 · Stretch 2 of 7", "Stepping Stones"]
  expect tab.texts(css(".facts li")) == ["Wings 114%", "Legs 110%", "Your mother took 25 s"]
}

// How many of the pixels in a line along the standing chick's back are the blue of its wing.
fn drawn_wing_length(days: [Day]) -> Int {
  tab = open_after(days)
  wait(1s)
  pixels = List.filled_by(40, i => tab.color_at(canvas, 80.0 + 2.5 * F64(i), 226.0))
  tab.close()
  pixels.count(pixel => pixel.b > pixel.r + 80)
}

test "a chick whose eagle half has grown is drawn with longer wings" {
  expect drawn_wing_length(List.filled(6, day(1, 0)))
    > drawn_wing_length(List.filled(6, day(0, 1))) + 4
}

test "a day that's finished in another tab replaces the one that's being flown here" {
  tab = open_after([])
  tab.key_down("space")
  tab.store(:local, "journey", saved([day(1, 1)]))
  wait(200ms)
  tab.key_up("space")
  expect heading(tab) == ["Day 2 · Stretch 2 of 7", "Stepping Stones"]
}

test "a day that another tab finished unheard isn't counted again when it ends here" {
  set_time_limit(120s)
  tab = open_after([])
  tab.key_down("space")
  tab.store(:local, "journey", saved([day(0, 1)]), is_heard: false)
  wait(78s)
  expect heading(tab) == ["Day 2 · Stretch 2 of 7", "Stepping Stones"]
  expect tab.texts(css(".facts li"))[..2] == ["Wings 100%", "Legs 112%"]
  expect tab.stored(:local, "journey") == saved([day(0, 1)])
}

test "a day that was flown by a chick that another tab has replaced doesn't grow the new one" {
  set_time_limit(120s)
  tab = open_after([day(1, 0)])
  tab.key_down("space")
  tab.store(:local, "journey", saved([day(0, 1, has_arrived: false)]), is_heard: false)
  wait(78s)
  expect tab.stored(:local, "journey") == saved([day(0, 1, has_arrived: false)])
  expect heading(tab) == ["Day 2 · Stretch 1 of 7", "The First Hop"]
}

test "a save that can't be read hatches a new chick" {
  tab = open_after([day(1, 1)])
  tab.store(:local, "journey", `{"days": [{"work": -1}]}`)
  tab.reload()
  expect tab.texts(css("h1")) == ["Half Eagle, Half Lion"]
}

test "the chick still grows when the browser has no room to save" {
  set_time_limit(120s)
  tab = open_after([])
  tab.set_storage_full(true)
  tab.key_down("space")
  wait(78s)
  tab.click("Wake up")
  expect heading(tab) == ["Day 2 · Stretch 1 of 7", "The First Hop"]
  expect tab.texts(css(".facts li"))[..2] == ["Wings 112%", "Legs 100%"]
}
