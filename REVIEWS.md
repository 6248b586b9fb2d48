# Reviews

## 2027-01-09, at ef6c00b

Four bugs, all in the page. None was found in the rules, the purse or the reading of a save.

### What was tried

The built site was driven in Chromium by mouse, keyboard and emulated touch, from 320 by 280 up. No
other browser or real phone was tried.

- A whole season, with growths bought, given back and bought again, and a reload on each night. Each
  night's report and field notes came back the same. The ticket's figures for setting seed are right.
- 150 seasons on the rules alone, with 14 random purchases and refunds after each day. The purse was
  always right, and every save read back.
- Double and triple clicks and taps on a growth, and double ones on "Continue the season", also with
  the processor slowed sixfold or more. Shopping by keyboard alone, and Space held through a pause.
- Two tabs that buy in turn and at once. Storage that's full, refused, cleared or damaged while the
  page is open. Negative, huge and unreadable seeds.

### Bugs, worst first

**1. A finger on a pitcher in the picture stops oozing once it slides 16 px.**

- Input: on a touch screen of 390 by 700, open `/?seed=5` and tap "Open for the day". When Pip sits
  down, hold the first pitcher in the picture. A second later, slide the finger up by 20 px, so that
  it's still on the pitcher, and keep it down until the clock says 2:35.
- Right: it oozes until the finger lifts, and Pip pays. README.md says to hold "a pitcher, its button
  or its number key", and the coach says to hold the pitcher until the ring closes. The same slide on
  the pitcher's button catches the dropping, and so does a finger that keeps still on the picture.
- Seen: the oozing stops with the finger still down, the page scrolls a little, and the catch is 0.
  A slide sideways stops it too. With two fingers on two pitchers, one finger's slide stops both. It's
  the same at 844 by 390 and 1180 by 820.

**2. After a failed save, "New season" replaces another tab's unfinished season without asking.**

- Input: in tab A, continue a season on its third night (seed 5, with days of 26, 31 and 33). Fill
  the site's storage, buy Rich sap, which can't be saved, and free the storage. In tab B, continue
  the season and buy Soft rim, which is saved. In tab A, play day 4 to its end and press "New season".
- Right: it asks first. README.md says that "the page asks before a new season replaces an unfinished
  one", and that a tab whose save has failed "doesn't write over what the other saved".
- Seen: the new season starts at once, and is saved over B's. B goes back to the opening page, and
  its three days are gone for good.

**3. On a phone, the warning that a purchase wasn't saved is out of sight.**

- Input: on a touch screen of 390 by 700, continue the night after a first day of 35. Fill the site's
  storage, scroll Soft rim to the middle of the screen, and buy it. Then reload and continue.
- Right: the player sees that it wasn't saved. README.md: "If saving fails, it says so".
- Seen: the card says "Owned" and the purse 5, and nothing in view says more. The warning is at the
  top of the report, about 400 px above the screen. After the reload the purse is 35, and nothing is
  owned.

**4. In a small, wide window, the buttons for a pause and for nightfall are cut off.**

- Input: at 320 by 280, continue a night and press "Look around". Then start the day, and pause it.
- Right: the buttons can be read. README.md said that the buttons are in view from that size up.
- Seen: "Start day 2" shows as "day 2", and "See the report" as "See the re". In the pause, "Start
  again", which throws the day away without asking, shows as just "Start". That one is still clipped
  at 400 by 300, and fits at 480 by 320. What shows of them can be pressed.

### For the owner to decide

- **Should a change to the game's numbers cost players their seasons?** README.md names this gap. In
  a scratch copy, changing `curiosity` from 6 to 7 made a good save of three days unreadable. The page
  calls such a save "damaged".
- **Is half a second on one spot enough for a double press?** Two clicks 550 ms apart count as two,
  even when the browser reports a double click, as it does for someone who has slowed that setting.
  So do two quick taps 30 px apart on one button. Either buys the growth and gives it straight back.
- **Should the guest book fit without scrolling?** On a touch screen that's 320 or 641 px wide, its
  "Paid" column, by which it's sorted, is off the edge until the table is scrolled sideways.

## 2027-01-09, at 773d5bf

Two more bugs, both small and both in the page. None was found in the rules. The code hasn't changed
since the review above, so its four bugs are still open.

### What was tried

That review was mostly of the nights and the season's save, so this one looked at the day itself, the
single day's report and the bests. The built site was driven in Chromium by mouse, keyboard and
emulated touch, with its frames stepped by a script to get through the days. No other browser or real
phone was tried.

- Three whole seasons, one as a naturalist, read off the page at every tick and compared with a
  separate count. Every dropping came at its shrew's delay and went to the right plant. The dials,
  the catches and the guest book's visits and payments were right. A memory changed only as its shrew
  left that plant, and lasted the night.
- Four days of random presses at every tick. That save was 352 KB, and read back.
- Oozing after Mute, a pause and a click elsewhere. A mouse let go outside the window, two fingers
  on two buttons, and a finger kept down while its guest leaves.
- Double presses on "Start a new season", "Keep it", "Look around", "See the report", "Back to the
  opening page", "Start day 3" and "Carry on". The browser's Back, into a day and into a stale night.
- Bests with full storage, with damaged text and in two tabs. A day's layout at 29 window sizes.

### Bugs, worst first

**1. When a single day's best can't be saved, the notice covers the buttons.**

- Input: fill the site's storage, open `/?seed=5`, press "Open for the day" and wait for nightfall.
  On a touch screen of 390 by 700, tap the middle of "Play another day". At 1280 by 800, click it,
  catch six, and hold the mouse on the middle of the second or third pitcher's button.
- Right: the next day starts, and the pitcher oozes. README.md says that a season doesn't use the
  storage's own notice because it "would cover the buttons", and a single day has the same buttons.
- Seen: on the phone, "Your changes couldn't be saved on this device" lies over "Play another day"
  and "Look around", and the tap does nothing. At 1280 by 800 it stays into the next day, over the
  second and third pitchers' buttons, and neither oozes where it's covered. "Dismiss" clears it.

**2. A report calls another tab's catch its own new best.**

- Input: with no best yet, open `/?seed=5` in tab A, play a single day without oozing, and leave its
  report open. In tab B, play a single day and catch 26. Look at A again.
- Right: "A new best! 4" or "Your best 26", since A's day caught 4.
- Seen: "Droppings caught 4 of 81" beside "A new best! 26". The best that's saved is right.

### For the owner to decide

- **Should a late tap be able to skip a night?** At 844 by 390, "Start day 3" appears just where the
  fourth pitcher's button was. Tapping that pitcher every 0.7 seconds through the second nightfall
  started day 3 and saved it, with a purse of 58 unspent and no way back. Taps a quarter of a second
  apart were dropped. Nobody is left to feed by then, so it takes an idle finger.
- **Should Space, still held at nightfall, scroll the report?** At 1366 by 650, half a second of it
  scrolls a night's report to its foot, past the verdict, the catch and what it takes to set seed.
- **Should the game follow a player's contrast and text settings?** With forced colors, as in Windows'
  high contrast, every bar is invisible: the memories, a guest's patience, the nectar and the flower.
  Nothing else on the screen shows the first two. With the browser's font at 24 px, the field notes'
  lines overprint each other at 1366 by 650.
- **Should P go by the physical key, as the digits do?** With a Russian layout's key event, it doesn't
  pause. Escape does.
- **Should a season's top bar fit a small phone on its side?** On a touch screen from 641 to about
  670 px wide, such as 667 by 375, the bar toward the flower has no width. Below 656 px, Mute also
  runs off the edge, and the page scrolls sideways.
