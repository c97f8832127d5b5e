# Reviews

## 2027-01-09, of d9e024d

I drove the built page in Chromium, and compared it with a separate scheduler after each of 4,100 random steps on 164 generated plans. The steps were drags, keys, typed levels, sliders, locks, moves, searches, new days, Undo and Redo. The timetable, totals, advice, sum, list and changes always agreed, and so did a sample of the CSVs. I also tried odd typed numbers, touch, double clicks, 1,005 days and their Undo, two tabs, leaving and coming back, full storage, and a save that's cut short. I tried no other browser, and no real phone.

### Bugs

**1. A typed level is lost when a finger moves the store's slider.** It's a small one.

- **Input:** On a touch screen, on the opening day at 19:00, tap "Water in this hour" and type 100. Without pressing Enter, drag "Stored water" down to 200 MWh with a finger.
- **Right answer:** The 100 is entered, and then shrinks with the other releases to 62 MW. The day has 1,603,000 person-hours in the dark, and is short for 30 min. One Undo gives the 100 back. That's what the same steps do with a mouse, or with Enter first. A typed level is also kept when a finger picks another time, or presses "Later".
- **What it did:** The 100 is thrown away with no notice, and the old 20 shrinks to 16 MW. The page shows 1,560,500 in the dark and "every period is covered". Undo gives 20, and has nothing more to undo.

### For the owner to decide

Each of these follows the rules as they're written, but could hurt a user.

1. **"Spend it for me" can lengthen the time that's short, and its notice doesn't say so.** Load "Cold snap", set the store to 50 MWh and press it. "Still short" goes from 3 h to 3 h 30 min, while those at risk fall from 237,260 to 182,340. The advice treats a longer time as worse, and never recommends it. Should the search?
2. **An hour with no "!" can still worsen the shortfall,** since only one amount is judged. On the opening day 17:00 has no mark, and 40 MWh more spares 21,576. But 20 more, typed as 80, raises those at risk from 2,576 to 3,613, and those in the dark too. "How it works" just says "more water".
3. **"Next in line" isn't always who goes off next.** It leaves out a block whose rest is about to end. Load "Cold snap", set the longest turn to 1 h 30 min and pick 09:00. It names only Northgate, which stays on until 16:30, and Market goes off at 09:30.
4. **A shorter rest also shortens one that began before the lock.** On the opening day, lock before 19:00 and set the rest to 30 min. Market came back at 17:30 under a rest of 2 h, and goes off again at 19:00.
5. **Lowering the store by the keys rounds the releases down at every press.** From 240 to 120 MWh, twelve presses of Left leave the morning at 8, 17 and 8, with 3 MWh unspent. One slide leaves 10, 20 and 10.
6. **A plan can be lost without a word.** A scenario replaces the carried minutes and the lock without asking, and after a reload there's no Undo. A save that can't be read opens as the first scenario, with no notice.

The readings that a rest doesn't give way to a shortfall, and that a turn doesn't give way to a block with fewer minutes, aren't listed, since the last ticket says that they stand.

## 2027-01-09, a second review, of f66caf3

The last review checked the figures, so I looked at what's around them, on the built page in Chromium. I tried controls that move during a press, at 16 widths from 320 to 1920 pixels, the charts' edges, Escape during a drag, a pen, and the other mouse buttons. I also tried sorting both lists as the plan changes, tooltips after a change, the focus, the store's keys under a lock, blocked storage, printing, high contrast, and a processor six times slower, where a search took 5 s. The ticket's six cases gave their curves and totals. A separate, longer search left no fewer at risk in "Cold snap" than "Spend it for me" does. Touch and high contrast were emulated, and I tried no other browser.

### Bugs

I found no wrong figure. These four are in how the page takes input, and the last review's bug is still open.

**1. A press on a block's name, or on "Lock before", can be ignored after a level is typed.**

- **Input:** In a window of 1280 by 720, on the opening day at 22:00, type 120 in "Water in this hour". Without pressing Enter, click "Northgate" in the timetable.
- **Right answer:** The 120 is entered and Northgate is protected, with 1,314,000 person-hours in the dark. That's what happens with Enter first, or at 1366 by 768.
- **What it did:** The 120 is entered, the timetable jumps up by a row, and Northgate isn't protected. There's no notice, and the total changes to 1,382,500, so the press seems to have worked.
- **The lock too:** On a phone of 390 by 844, scroll so that both the red "Still short 19:00–19:30" and the Water field are in view. Type 60 at 19:00, and tap "Lock before 19:00". The 60 is entered, but the day is "Not locked", so later changes can rewrite the hours that have passed. With Enter first, it locks.

**2. Pressing a number on the water chart's scale releases water at 23:00.**

- **Input:** On the opening day, click the "120" to the right of the water chart. Or, on a phone, scroll up the right margin with a swipe that starts on the "60".
- **Right answer:** The plan stays as it is, since the numbers are labels outside the chart. A swipe that starts 8 pixels to either side just scrolls.
- **What it did:** Both put 120 MW at 23:00, where it spares nobody, and save that. The store goes to "0 of 360 MWh left", "Later" is disabled, and the swipe doesn't scroll. A click on the "0" likewise erases any water at 23:00.

**3. Escape doesn't drop a slider's drag if the mouse then moves at all.**

- **Input:** On the opening day, drag "Stored water" from 360 down to 120 MWh. Press Escape, move the mouse by one pixel, and let go.
- **Right answer:** The store stays at 360. "How it works" says that Escape drops a drag that's under way, and the same steps on a curve leave it as it was.
- **What it did:** The slider goes back to 360, and then returns to 120, which is saved. The other three sliders of the terms do the same.

**4. On a phone 320 pixels wide, a dragged level jumps up and down by about 60 MW.**

- **Input:** At 320 by 640, on the opening day, drag the supply at 18:00 slowly down from 400.
- **Right answer:** The level falls steadily with the finger, as it does at 360 and 390 pixels wide.
- **What it did:** From 310 on, each pixel down gave 370, 305, 360, 295, 355 and 290 in turn, while the chart jumped up and down by 18 pixels.

### For the owner to decide

1. **The timeline leaves out outages on paper, and in high contrast.** Printed with Chromium's default settings, the opening day has no turn in any row. In high contrast only the turns of two hours show, so Orchard seems to have power at 09:00–10:30. Neither shows the bars under the water chart. Nothing promises either use, and "List" gives the times as text.
2. **Drawing a low release can erase the water.** On a phone, on the opening day, sweep a finger along 30 MW from 14:00 to 21:00. All eight hours become 0, and the evening's 160 MWh is taken out. The same sweep along 40 MW draws 40. A press near the curve picks it up where it is, and on a phone "near" is 35 of the chart's 120 MW. With a mouse it happens at 15 MW.
3. **Demand's dot can't be dragged where it equals the supply.** Set the supply at 10:00 to 530. A drag from on, above or below the dot always moves the supply. The keys and the field are the way round it.
4. **Nothing says when the plan can't be saved.** If the browser refuses the page its storage, changes and Undo work as usual, with no notice that they won't be kept.
