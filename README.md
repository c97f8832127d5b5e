# Blackout Turns

When there isn't enough electricity, somebody has to go without. This page shows how to share that out fairly in a made-up town of 16 blocks. You set a day's demand and supply, and spend a small reservoir on the gap. The page turns what's left into a timetable of rotating outages, and shows which hour of stored water spares the most people. It's a model to learn from, and not one to run a grid by.

## Starting it

The page is written in Stet, and runs in the browser with no server. With Stet and Node 22.15 or later, run this in the project's folder, and open the address that it prints.

    stet run --watch

These commands are for working on it.

    stet prove          # proves the claims
    stet test           # runs the tests, some of them in Chromium
    stet release        # writes the site to site/dist
    stet test --scripts # also runs the scripts in test/, which need Python 3.10

The scripts start Chromium with its sandbox turned off, because the sandbox can't run as root, which is usual in a build container. They open only this page, in a profile that's then thrown away.

## From a shortage to a timetable

The page first opens on a day when two generators have tripped, with 19:00 picked. If you've changed that day, press "Scenarios" and then "Evening breakdown", and reload.

1. **Read the totals.** There are 1,454,500 person-hours in the dark, where a person-hour is one person without power for an hour. The day is also "Still short" for 30 min. "The sum for 19:00–19:30" shows why: with all 8 eligible blocks off, 10.26 MW is still missing.
2. **Cover the shortfall.** In that sum, change "Water" from 20 to 60, and press Enter. The totals now say "every period is covered", and the reservoir has "80 of 360 MWh left".
3. **Take the advice.** Under the charts, it says "22:00 is the best hour for more water. Adding 40 MWh spares 55,500 person-hours." Press "Release it", and the person-hours in the dark fall to 1,399,000.
4. **Read the timetable.** Press "List". Hillcrest is without power at 07:00–09:00 and 19:00–21:00, and the Hospital is protected. "Download CSV" saves the timetable as a spreadsheet.

## How the timetable is made

The brief in SPEC.md leaves these choices open, and this is how the page makes them.

- Each curve has one level for each hour. The timetable goes by half hours, which are also called **periods**, and switches off whole blocks.
- The **terms** are the surge, the longest turn and the rest after a turn. The **surge** is the extra percentage of its load that a block draws in its first half hour back.
- A block is **eligible** if it's neither protected nor resting. Its turn goes on while it's needed, up to the longest turn, and then it rests.
- The fewest minutes decide who starts a turn, but a turn that has begun doesn't give way to a block with fewer. A rest doesn't give way to a shortfall, so a period can be short while resting blocks have power.
- New terms apply at once, from a lock or from a later day's midnight, even to a turn or a rest that has begun.
- A shortfall puts its share of the people who are still connected **at risk**. So falling short isn't free, though it can count for less than switching a whole block off.
- What water **spares** is measured in person-hours, by scheduling the whole day again. So the bars are uneven, and one can be negative.
- **More water** means 40 MWh in one hour, or as much of that as the store and the hour's limit of 120 MW allow. It **worsens the shortfall** if it would raise either figure under "Still short", which are the time and the person-hours at risk. No other amount is judged, so another amount may worsen the shortfall where that one doesn't.

## The controls

- **Drag a dot** on a curve, or sweep sideways to redraw several hours. Hold Shift to move the whole curve, as far as the store allows for the water. With the keys, Tab to a curve and use the arrows. A drag goes on outside its chart, and goes by the chart as it was when you pressed it, even if the page or the scale then moves. A press on a scale changes nothing, and a swipe from one scrolls.
- **Draw on the water chart** to release the reservoir. A press near the curve picks it up without a jump. Once a drag leaves the hour where it began, it draws the level under the pointer, and that first hour gets the level where the pointer last was in it.
- **Type a level** in the sum to set it exactly. It's entered by Enter, or as soon as you use anything else, which then acts as if Enter had come first. So a button that the level would enable can be pressed already, and a press on the level's old dot picks it up.
- **Press a bar** under the water chart to release more water in its hour. The bars show what each hour's water spares and what more would, and the hour that's picked has its figures written out. A "!" marks an hour where more water would worsen the shortfall, and its bar can still be pressed.
- **"Release it"** adds water in the best hour. If there's none, the advice says why, and the button is disabled. **"Spend it for me"** searches for a better curve.
- **"Earlier" and "Later"** move each release by an hour, even if the day gets worse. Each is disabled when the water can't move that way, and a press that disables its own button hands the focus to the other.
- **Press a block's name** in the timetable to protect it. The sliders set the store and the terms. The store's slider moves in tens, so it rests at the nearest ten to what's carried over, or to the water in locked hours.
- **Pick a time, or play the day,** to see the town's lights and the sum for that half hour.
- **"Lock before 14:00"** follows the hour that's picked. Use it when the earlier hours have passed, and you want to replan the rest. "Changes" then shows who has to be told of new times. "Unlock" forgets the lock and what the town was told, and schedules the whole day under the present terms and protection.
- **"Next day"** goes on from where this day ends. A scenario starts afresh, and unlocked.
- **Print the page** to pin it up. Paper is white, and is the same with or without backgrounds. It keeps the timeline on one sheet, and leaves out the stripe at the time that's picked.

The plan, with its lock, is kept in the browser. The last 1,000 changes can be undone, until you reload or another tab changes the plan.

## What is proved

The proofs cover the calculations in site/src/rules, for every plan. They don't cover the page that takes your input and shows the answers, and they say nothing of a calculation that stops with an error.

### The timetable

These hold in every half hour, under that half hour's own terms and protection.

- A protected block is never switched off.
- The releases, locked and open together, never add up to more than the stored energy, and the timetable never counts on more water than that.
- When a block starts a turn, no eligible block that keeps its power has had fewer minutes off. The minutes are those in the timetable, plus those from earlier days.
- Turns that have begun go on before new ones start. When they end early, those with the most minutes get their power back first. Ties go off in the order of the list.
- The cutting stops as soon as the load fits, so the last block to go off couldn't have stayed on, even in a tie.
- No turn runs over, and no rest is cut short. That holds across a lock, and across midnight when the terms stay the same. A block is passed over as resting only when its row shows that it is.
- "Next in line" goes by the blocks that could start a turn in that half hour, with the fewest minutes first. None of them is owed a rest. It isn't a forecast, since a block whose rest then ends may go before them.
- A block with power draws its fixed share of the demand, and a surge too if it was off in the period before.
- A period counts as short if it lacks even one kilowatt, by just what it lacks, and only when every eligible block is off.
- The times of the turns and the shortfalls cover just the half hours that are off or short.
- The person-hours in the dark are half an hour for each person in each period that they're off. Those at risk are half an hour for each shortfall's share of the connected people. Both are rounded up, and cover the whole day.

### Changes to the plan

An hour is open if it isn't locked.

- Setting a level or dragging a curve changes nothing but that curve. A curve that's moved whole keeps its shape in the open hours, except where it meets a limit.
- When a drag of the water without Shift enters another open hour, that hour gets the level under the pointer, to within 2 MW, or as much as its limit and the store allow.
- The store stops at exactly the water in locked hours. If it's made too small for the open hours' releases, each shrinks in proportion to what remains, rounded down to a whole megawatt. Otherwise they stay as they were.
- The water can be moved exactly when the open hours have some, and none of it would leave the day or enter a locked hour. A move puts each open hour's release in the hour before or after, and leaves 0 where nothing moves in. It changes nothing else, and never how much is released or left. The opposite move can then be made, and brings back the same plan, and so the same timetable.
- "Spend it for me" changes only the open hours' releases. It never raises the person-hours at risk, and raises those in the dark only to lower those at risk.
- The next day keeps the demand, the supply, and the latest terms and protection. It starts unlocked, with just the water that was left, none of it released, and with each block's minutes, turn and rest as they stood at midnight.

### The advice

- Each bar is the change in the day's person-hours, in the dark and at risk together, when that hour's water is taken away or more is added.
- An hour is marked exactly when more water there would worsen the shortfall, and comes with the day's figures as they'd then be.
- The best hour for more water is the open, unmarked one that spares the most, and the earliest in a tie. There's none only when no such hour spares anyone. Releasing its water never worsens the shortfall.
- Of the water that's already released, the best hour is the open one that spares the most.

### The lock

- Locking takes the timetable as it stands to be what the town was told, and changes no half hour of it. You can lock again at the same hour or a later one, but not at an earlier one. Every hour keeps the terms and protection that it had.
- Setting a level, dragging a curve, moving the water, changing the store and the search all leave the lock as it was, and the locked hours' demand, supply and water too.
- A locked half hour keeps its outages, surge and shortfall, whatever is done to the open hours' curves, terms or protection. Minutes, turns, rests and the surge carry on from it into the open hours.
- A block that's protected after a lock keeps its earlier outages, and has power from the lock on.
- "Changes" has just the blocks whose times differ from what was told, in the town's order. Each has exactly the half hours that differ, with those that touch joined.

## What is only tested

- The timetable and its person-hours are compared with a slow, plain scheduler on generated plans. The timetable is also compared for three days on end, and through up to five locks.
- Everything that the page shows is only tested, including the marks on short periods and on the bars, and that the sum adds up as it's shown. Each turn and shortfall of the whole day is read back from the timeline, the list and the CSV, and compared with the plain scheduler, and so is each row of "Changes".
- Under a lock, the advice says "in open hours" where it leaves out locked water or outages, and drops a hint that the lock rules out. A locked half hour's "Next in line" is as it was then, even if one of those blocks has since been protected. The town's "On until" and "Off until" follow the timetable as it now stands.
- Each control changes the right part of the plan, and "Release it" releases just the water that's advised. The tests also cover the example above, which buttons are disabled, where the focus goes, "Unlock", Undo, saving, two fingers, and two tabs at once.
- A drag puts a curve where it should. That includes finding the level from the pointer's place, the first hour of a sweep, and the hours that a quick pointer skips. No click or touch on a scale changes the plan, even with a broad fingertip.
- A typed level is entered, and a press or a slide after it does what it would after Enter. That's tried by mouse and by finger, for each slider and most kinds of button.
- "Spend it for me" finds a better curve, though it may miss the best of all.
- The layout is checked on a few days. A turn of two hours or more shows its times on a screen of 1366 by 768, and pop-up notices leave the sum's three fields clear on screens from 320 to 1920 pixels wide.
- The names, the totals, the bars, and every turn and shortfall can be made out on paper and in high contrast, going by the pixels of three days. The ordinary screen is checked in the same way, but for its bars. No test checks where a sheet ends.

A saved plan is checked each time it's read. If it overdraws its reservoir, breaks a limit or has counts that could overflow, it isn't used, and the page opens on the first scenario.

## Known limits

- Stet's pages are experimental, and this one has only been tried in Chromium, with touch, paper and high contrast emulated.
- Escape doesn't drop a slider's drag if the mouse then moves.
- Where demand equals supply, a drag always takes the supply. Use the keys or the field to change the demand there.
- "Spend it for me" can lengthen the time that's short, and doesn't say when it has.
- Lowering the store by the keys rounds the releases down at every press.
- A scenario replaces the carried minutes and the lock without asking.
- Nothing says when a plan can't be saved or read.
- On a phone, the timeline's padlock can overlap "Then protected".

## The code

| In site/ | What it has |
|-|-|
| src/rules/ | This is the model, with no vars or views. Start with promises.stet, rotation.stet, timetable.stet and lock.stet. |
| src/desk.stet, moment.stet, advice.stet | These hold the state: the plan and its history, the time of day, and what the water is worth. |
| src/entry.stet | This enters a typed level. Read the comment at its top before you add a control. |
| src/words.stet, listings.stet, advice_words.stet | These put amounts, the timetable and the advice into words. |
| src/views/ | Each part of the page has a file, beside its styles and its page tests. A chart is drawn by plot.stet, and dragged by drag.stet and frame.stet. |
| style.css | This has the colors, and everything that differs on paper and in high contrast. |

The tests share the plans in rules/samples.tests and the steps in views/gestures.tests. The plain scheduler in rules/plain.tests, the spec functions, and the answers in views/readings.tests look like copies of the code. Keep them apart from it, so that one slip can't change both. The scripts in test/ drive the built page for what a page test can't do, which is to use a broad fingertip and to read pixels.

The page uses Stet's look, icons, data table, undo, tabs, menus, dialog, toasts, tooltips and shortcuts. The timeline isn't a data table, since it's a drawing that has to line up with the charts. The two lists beside it are.
