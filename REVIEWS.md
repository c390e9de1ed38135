# Reviews

## 2027-01-09, at 3641eba

I drove the built site in Chromium with keys, a mouse and an emulated touch screen: days, races, ties,
sunsets, reloads, two tabs, hatching, a journey of 301 days, 49 screen sizes, and storage that was
full, refused or cut short. I also flew 1,400 random flights, with up to three buttons, strengths up
to the limit, 8,812 jumps back and 2,670 splashes. None went inside a rock or gained ground by a jump
or a splash, and every replay ended at its flight's tick and place. I saw no proved rule broken. I had no
real phone, and didn't listen to the sound.

### Bugs, worst first

All three need a touch screen.

1. **Pause and Sound ignore a second finger.**
   - Input: at 390 by 700, jump from the nest and hold a finger on the canyon to glide. Tap Pause
     with another finger. Then tap Sound.
   - Right answer: the game pauses, and the sound goes off. A finger is down for most of a flight,
     and Go back, beside them, does work this way.
   - Seen: nothing happens. The chick flies on, the daylight runs down, and the sound stays on.
2. **Cards lose their buttons on the smallest phones, and can't be scrolled.** The test "a card that
   waits for a press is never cut off, even on the smallest phones" lists both sizes below. They fit
   with a mouse, but not with a touch screen, as after `tab.add_touch_screen()`.
   - Input: at 568 by 260, open any morning after the first, on a stretch that has a best time (as
     a second chick does). Or at 320 by 450, pause on day 4.
   - Right answer: every button shows. README.md promises **Races** on the morning card, and the
     ticket says that Go back "has to fit the smallest phones that work today".
   - Seen: at 568 by 260, **Races** is wholly hidden, and a swipe to reach it starts the day's
     flight. At 320 by 450, the card's edge cuts through the words "Hatch a new chick", and a swipe
     ends the pause. At 320 by 420 that button is wholly hidden. Before Go back was added
     (de0ae60), the pause card fitted at both of those heights.
3. **A tap where Pause was flaps and kicks, but leaves the game paused.**
   - Input: at 390 by 700, tap Pause in a flight, wait a second, and tap the same spot again.
   - Right answer: the flight goes on, as it does after a tap on the rest of the canyon. The card
     says "Hold Space or the screen to fly on".
   - Seen: the game is paused again at once, with one more flap and one more kick, and their work.
     Each further tap does the same. A tap there on the morning card starts the day and pauses it.

### For the owner to decide

- **A save that can't be read is replaced without a word.** With the end cut off a three-day
  journey, the page showed a new chick's title and no notice, and the next night saved over it.
  Records go the same way. The old text stays in the browser, under "journey.unread" and
  "records.unread", but the page has no way to it. Tests show that starting afresh is deliberate.
- **A night that couldn't be saved isn't tried again until the next night.** With storage full, the
  page does warn. After room was made, "Wake up" saved the records but not the journey, so a reload
  lost both days that had been flown.
- **A tab from before Go back spoils "Your best",** as README.md says. After one had saved the
  records, a best of 33.3 s that went back once was shown by a rival that arrived in 28.7 s.
- **The title can hide how to start.** In a 640 by 625 window, with a mouse, "Hold Space or the
  screen to fly" is wholly cut off, even on a first visit. No document names that size.

## 2027-01-09, second review, at 989a645

The code hasn't changed, so the findings above still stand. I looked where that review didn't, with
the built site in Chromium: what covers the chick during a flight (all seven stretches, at eight
sizes), pinches, sliding fingers, turning the phone, large fonts, another keyboard layout and a killed
browser. I had no real phone, so touch was emulated.

These were all fine:
- The hatch dialog. Keys don't fly the chick behind it, and at 22 sizes **Hatch** is never under the
  button that opened it, so a double tap can't erase a journey.
- Frame rates from 24 to 240 a second, taps just beside Go back and Pause, and coming back by the
  browser's Back button after the journey had changed.
- The sound, which I measured and didn't hear. A day had one sound for each stroke, feather and
  arrival, with no clipping, and none when muted.
- The feathers. A search of flights showed that a hatchling with one button can catch every feather
  of each stretch, dry and without going back, in under 47 s.

### Bugs, worst first

1. **On a phone held sideways, the hint hides the chick.**
   - Input: at 568 by 260 or 667 by 320, which the tests both list, start The Long Water on day 3.
     Hold for 0.7 s, let go, and at once hold again to glide, as the hint says.
   - Right answer: the chick stays in sight, since the player steers by it and by its puff gauge.
   - Seen: it flies behind the opaque hint, which can't be dismissed. At 568 by 260 it's hidden 2, 4
     and 6 s into the flight, and at 667 by 320 after 2 and 6 s. With the mother's own presses, the
     middle of the chick is behind a hint for this long:

     | Screen | The First Hop | The Long Water | The Giant's Stair |
     |-|-|-|-|
     | 568 by 260 | 5.2 s of 23 | 12.2 s of 36 | 4.1 s of 28 |
     | 667 by 320 | 0.4 s | 4.9 s | 2.8 s |
     | 844 by 340 | never | 2.4 s | 2.2 s |

     It never happened at 390 by 700, 320 by 450 or 1366 by 625. At 568 by 260, the panel of joules
     also covers the low ledges ahead, such as the first one on The Long Water.
2. **After a pinch on the night card, the next day is stuck zoomed in.**
   - Input: at 390 by 700 with a touch screen, finish a day. Spread two fingers on the night card, as
     if to read its small map, to about twice the size. Tap "Wake up", and pinch to zoom out again.
   - Right answer: the whole game can be seen again. The same pinch does zoom out on the ending's card.
   - Seen: the zoom stays, and the pinch starts the day with two flaps and two kicks. The flight shows
     under a quarter of the picture, with Go back, Pause, Sound and the daylight off the screen.
     Another pinch, a double tap and a reload all leave it zoomed in.
3. **A press makes no flap while a finger that has slid on Go back is still down.**
   - Input: in a flight at 390 by 700, put a finger on Go back and let it slide 16 pixels down, which
     is still on the button. Before lifting it, hold the canyon with another finger. Lift the first
     finger, and then the second.
   - Right answer: one flap and one kick, as there are after a slide of 10 pixels. SPEC.md says "Each
     press gives exactly one flap and each release exactly one kick."
   - Seen: no flap and no kick. The second finger does nothing, even once the first has been lifted.

### For the owner to decide

- **A beat that runs on for two seconds past a day's finish skips the night.** With Space tapped three
  times a second, the night card showed for one beat and the morning card for one, and then the next
  day was under way. The night's map and figures can't be shown again. README.md does say that Space
  works "Wake up", but a race's card waits for the beat to stop.
- **A browser that's killed just after a night loses that day,** with no warning. Killed 3 s after the
  first arrival, it reopened on the title. Killed after 15 s, it kept the day. `stet doc PAGES.saving`
  names this gap, and README.md doesn't.
- **B and P do nothing on a Russian keyboard layout,** though Space flies. I sent those two keys as
  "и" and "з". The pause card still says that B goes back.
- **The title hides how to start on a laptop too, if the browser's font is 24 pixels.** The prompt is
  cut off at 1366 by 657 and at 960 by 950, and the card can't be scrolled. It fits with 20 pixels.
- **Turning the phone upright in a pause leaves the chick off the screen** until just after the flight
  goes on. I saw it going from 844 by 340 to 390 by 700, over The First Hop's long shelf.
