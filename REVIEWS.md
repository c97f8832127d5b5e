# Reviews

## 2027-01-09, of d9e024d

I drove the built page in Chromium, and compared it with a separate scheduler after each of 4,100 random steps on 164 generated plans. The steps were drags, keys, typed levels, sliders, locks, moves, searches, new days, Undo and Redo. The timetable, totals, advice, sum, list and changes always agreed, and so did a sample of the CSVs. I also tried odd typed numbers, touch, double clicks, 1,005 days and their Undo, two tabs, leaving and coming back, full storage, and a save that's cut short. I tried no other browser, and no real phone.

### Bugs

**1. A typed level is lost when a finger moves the store's slider.** It's a small one.

- **Input:** On a touch screen, on the opening day at 19:00, tap "Water in this hour" and type 100. Without pressing Enter, drag "Stored water" down to 200 MWh with a finger.
- **Right answer:** The 100 is entered, and then shrinks with the other releases to 62 MW. The day has 1,603,000 person-hours in the dark, and is short for 30 min. One Undo gives the 100 back. That's what the same steps do with a mouse, or with Enter first. A typed level is also kept when a finger picks another time, or presses "Later".
- **What it did:** The 100 is thrown away with no notice, and the old 20 shrinks to 16 MW. The page shows 1,560,500 in the dark and "every period is covered". Undo gives 20, and has nothing more to undo.

### For the owner to decide

Each of these follows the rules as they're written, but could hurt a user.

1. **"Spend it for me" can lengthen the time that's short, and its notice doesn't say so.** Load "Cold snap", set the store to 50 MWh and press it. "Still short" goes from 3 h to 3 h 30 min, while those at risk fall from 237,260 to 182,340. The advice treats a longer time as worse, and never recommends it. Should the search?
2. **An hour with no "!" can still worsen the shortfall,** since only one amount is judged. On the opening day 17:00 has no mark, and 40 MWh more spares 21,576. But 20 more, typed as 80, raises those at risk from 2,576 to 3,613, and those in the dark too. "How it works" just says "more water".
3. **"Next in line" isn't always who goes off next.** It leaves out a block whose rest is about to end. Load "Cold snap", set the longest turn to 1 h 30 min and pick 09:00. It names only Northgate, which stays on until 16:30, and Market goes off at 09:30.
4. **A shorter rest also shortens one that began before the lock.** On the opening day, lock before 19:00 and set the rest to 30 min. Market came back at 17:30 under a rest of 2 h, and goes off again at 19:00.
5. **Lowering the store by the keys rounds the releases down at every press.** From 240 to 120 MWh, twelve presses of Left leave the morning at 8, 17 and 8, with 3 MWh unspent. One slide leaves 10, 20 and 10.
6. **A plan can be lost without a word.** A scenario replaces the carried minutes and the lock without asking, and after a reload there's no Undo. A save that can't be read opens as the first scenario, with no notice.

The readings that a rest doesn't give way to a shortfall, and that a turn doesn't give way to a block with fewer minutes, aren't listed, since the last ticket says that they stand.
