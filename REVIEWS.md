# Reviews

## 2027-01-09, at ef6c00b

Four bugs, all in the page. None was found in the rules, the purse or the reading of a save.

### What was tried

The built site was driven in Chromium by mouse, keyboard and emulated touch, from 320 by 280 up. No
other browser or real phone was tried.

- A whole season, with growths bought, given back and bought again, and a reload on each night. Each
  night's report and field notes came back the same. The ticket's figures for setting seed are right.
- 150 seasons on the rules alone, with 14 random purchases and refunds after each day. The purse was
  always right, and every save read back.
- Double and triple clicks and taps on a growth, and double ones on "Continue the season", also with
  the processor slowed sixfold or more. Shopping by keyboard alone, and Space held through a pause.
- Two tabs that buy in turn and at once. Storage that's full, refused, cleared or damaged while the
  page is open. Negative, huge and unreadable seeds.

### Bugs, worst first

**1. A finger on a pitcher in the picture stops oozing once it slides 16 px.**

- Input: on a touch screen of 390 by 700, open `/?seed=5` and tap "Open for the day". When Pip sits
  down, hold the first pitcher in the picture. A second later, slide the finger up by 20 px, so that
  it's still on the pitcher, and keep it down until the clock says 2:35.
- Right: it oozes until the finger lifts, and Pip pays. README.md says to hold "a pitcher, its button
  or its number key", and the coach says to hold the pitcher until the ring closes. The same slide on
  the pitcher's button catches the dropping, and so does a finger that keeps still on the picture.
- Seen: the oozing stops with the finger still down, the page scrolls a little, and the catch is 0.
  A slide sideways stops it too. With two fingers on two pitchers, one finger's slide stops both. It's
  the same at 844 by 390 and 1180 by 820.

**2. After a failed save, "New season" replaces another tab's unfinished season without asking.**

- Input: in tab A, continue a season on its third night (seed 5, with days of 26, 31 and 33). Fill
  the site's storage, buy Rich sap, which can't be saved, and free the storage. In tab B, continue
  the season and buy Soft rim, which is saved. In tab A, play day 4 to its end and press "New season".
- Right: it asks first. README.md says that "the page asks before a new season replaces an unfinished
  one", and that a tab whose save has failed "doesn't write over what the other saved".
- Seen: the new season starts at once, and is saved over B's. B goes back to the opening page, and
  its three days are gone for good.

**3. On a phone, the warning that a purchase wasn't saved is out of sight.**

- Input: on a touch screen of 390 by 700, continue the night after a first day of 35. Fill the site's
  storage, scroll Soft rim to the middle of the screen, and buy it. Then reload and continue.
- Right: the player sees that it wasn't saved. README.md: "If saving fails, it says so".
- Seen: the card says "Owned" and the purse 5, and nothing in view says more. The warning is at the
  top of the report, about 400 px above the screen. After the reload the purse is 35, and nothing is
  owned.

**4. In a small, wide window, the buttons for a pause and for nightfall are cut off.**

- Input: at 320 by 280, continue a night and press "Look around". Then start the day, and pause it.
- Right: the buttons can be read. README.md said that the buttons are in view from that size up.
- Seen: "Start day 2" shows as "day 2", and "See the report" as "See the re". In the pause, "Start
  again", which throws the day away without asking, shows as just "Start". That one is still clipped
  at 400 by 300, and fits at 480 by 320. What shows of them can be pressed.

### For the owner to decide

- **Should a change to the game's numbers cost players their seasons?** README.md names this gap. In
  a scratch copy, changing `curiosity` from 6 to 7 made a good save of three days unreadable. The page
  calls such a save "damaged".
- **Is half a second on one spot enough for a double press?** Two clicks 550 ms apart count as two,
  even when the browser reports a double click, as it does for someone who has slowed that setting.
  So do two quick taps 30 px apart on one button. Either buys the growth and gives it straight back.
- **Should the guest book fit without scrolling?** On a touch screen that's 320 or 641 px wide, its
  "Paid" column, by which it's sorted, is off the edge until the table is scrolled sideways.
