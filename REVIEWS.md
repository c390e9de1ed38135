# Reviews

## 2027-01-09, at 3641eba

I drove the built site in Chromium with keys, a mouse and an emulated touch screen: days, races, ties,
sunsets, reloads, two tabs, hatching, a journey of 301 days, 49 screen sizes, and storage that was
full, refused or cut short. I also flew 1,400 random flights, with up to three buttons, strengths up
to the limit, 8,812 jumps back and 2,670 splashes. None went inside a rock or gained ground by a jump
or a splash, and every replay ended at its flight's tick and place. I saw no proved rule broken. I had no
real phone, and didn't listen to the sound.

### Bugs, worst first

All three need a touch screen.

1. **Pause and Sound ignore a second finger.**
   - Input: at 390 by 700, jump from the nest and hold a finger on the canyon to glide. Tap Pause
     with another finger. Then tap Sound.
   - Right answer: the game pauses, and the sound goes off. A finger is down for most of a flight,
     and Go back, beside them, does work this way.
   - Seen: nothing happens. The chick flies on, the daylight runs down, and the sound stays on.
2. **Cards lose their buttons on the smallest phones, and can't be scrolled.** The test "a card that
   waits for a press is never cut off, even on the smallest phones" lists both sizes below. They fit
   with a mouse, but not with a touch screen, as after `tab.add_touch_screen()`.
   - Input: at 568 by 260, open any morning after the first, on a stretch that has a best time (as
     a second chick does). Or at 320 by 450, pause on day 4.
   - Right answer: every button shows. README.md promises **Races** on the morning card, and the
     ticket says that Go back "has to fit the smallest phones that work today".
   - Seen: at 568 by 260, **Races** is wholly hidden, and a swipe to reach it starts the day's
     flight. At 320 by 450, the card's edge cuts through the words "Hatch a new chick", and a swipe
     ends the pause. At 320 by 420 that button is wholly hidden. Before Go back was added
     (de0ae60), the pause card fitted at both of those heights.
3. **A tap where Pause was flaps and kicks, but leaves the game paused.**
   - Input: at 390 by 700, tap Pause in a flight, wait a second, and tap the same spot again.
   - Right answer: the flight goes on, as it does after a tap on the rest of the canyon. The card
     says "Hold Space or the screen to fly on".
   - Seen: the game is paused again at once, with one more flap and one more kick, and their work.
     Each further tap does the same. A tap there on the morning card starts the day and pauses it.

### For the owner to decide

- **A save that can't be read is replaced without a word.** With the end cut off a three-day
  journey, the page showed a new chick's title and no notice, and the next night saved over it.
  Records go the same way. The old text stays in the browser, under "journey.unread" and
  "records.unread", but the page has no way to it. Tests show that starting afresh is deliberate.
- **A night that couldn't be saved isn't tried again until the next night.** With storage full, the
  page does warn. After room was made, "Wake up" saved the records but not the journey, so a reload
  lost both days that had been flown.
- **A tab from before Go back spoils "Your best",** as README.md says. After one had saved the
  records, a best of 33.3 s that went back once was shown by a rival that arrived in 28.7 s.
- **The title can hide how to start.** In a 640 by 625 window, with a mouse, "Hold Space or the
  screen to fly" is wholly cut off, even on a first visit. No document names that size.
