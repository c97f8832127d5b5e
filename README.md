# Blackout Turns

When there isn't enough electricity, somebody has to go without. On this page you drag a day's demand and supply for a made-up town, and spend a small reservoir on the gap. What's left becomes a timetable of rotating outages for 16 blocks, and the page shows which hour of stored water spares the most people.

It's written in Stet, and runs in the browser with no server. Stet's pages are experimental, and this one has only been tried in Chromium.

## Using it

- **Drag a dot** on a curve, or sweep sideways to redraw several hours. Shift moves the whole curve, as far as the store allows for the water. With the keys, Tab to a curve and use the arrows. A drag goes on outside its chart, but a press on a scale changes nothing, and a swipe from one scrolls.
- **Draw on the water chart** to release the reservoir. A press near the curve picks it up without a jump. Once a drag leaves the hour where it began, it draws the level under the pointer, in that first hour too, which gets the level where the pointer last was in it.
- **The bars** under the water chart show what each hour's water spares, and what 40 MWh more would, and the hour that's picked has its figures written out. A "!" marks an hour where more water would worsen the shortfall, and its bar can still be pressed. "Release it" takes the best of the unmarked hours, and "Spend it for me" searches for a better curve.
- **"Earlier" and "Later"** move each release by an hour, even if the day gets worse. Water doesn't leave the day, so "Earlier" is disabled while there's water at 00:00, "Later" while there's water at 23:00, and both while none is released. A press that disables its own button hands the focus to the other.
- **Press a block's name** in the timetable to protect it. The sliders set the store, the surge, the longest turn and the rest after one.
- **Pick a time, or play the day,** to see the town's lights and the sum for that half hour.
- **"Next day"** carries over each block's minutes and the water that's left. The timetable can be read as a list, or downloaded as CSV.
- **Print it** to pin it up. Paper is white and the same with or without backgrounds, keeps the timeline on one sheet, and leaves out the stripe at the time that's picked. Paper and high contrast both show the names, the totals, the bars, and every turn and shortfall.

A level that you type in the sum is entered by Enter, or as soon as you use anything else, which then acts as if Enter had come first. So a button that the level would enable can be pressed already, and a press on the level's old dot picks it up. A drag goes by the chart as it was when you pressed it, even if the page or the scale then moves.

The plan is kept in the browser, and the last 1,000 changes can be undone until you reload or another tab changes it.

    stet run --watch    # serves the page, with Node 22.15 or later
    stet test           # runs the tests, some of them in Chromium
    stet test --scripts # also runs the scripts in test/, which need Python 3.10
    stet prove          # proves the claims
    stet release        # writes the site to site/dist

## Locking the hours that have passed

- **"Lock before 14:00"** follows the hour that's picked. It locks every earlier hour, and takes the timetable as it stands to be what the town was told. You can lock again at the same hour or a later one. "Unlock" forgets both, and schedules the whole day under the present terms and protection.
- **A locked hour doesn't change.** It keeps its demand, supply and water, and the terms and protection that it had. So it keeps who's off, its surge and its shortfall.
- **New terms and protection apply from the lock.** Minutes, turns, rests and the surge carry across it as they do across midnight. A block that's protected later keeps its earlier outages.
- **The store** stops at the water in locked hours. If the open hours' releases no longer fit, they alone shrink.
- **"Earlier" and "Later"** move only the open hours' water, and never into a locked hour. So "Earlier" is disabled while there's water in the first open hour, and both are while the open hours have none.
- **The advice and the search** consider only open hours. The totals and the CSV cover the whole day.
- **"Changes"** lists each block whose times differ from what was told, with just the half hours that differ.
- **The lock is part of the plan,** so it's saved and can be undone. A scenario and the next day start unlocked.

## The rules

These are **proved** for every half hour of every plan's timetable. Each half hour goes by its own terms and protection. The terms are the surge, the longest turn and the rest, and a block is eligible if it's neither protected nor resting.

- A protected block is never switched off.
- The releases, locked and open together, never add up to more than the stored energy, and the timetable never counts on more water than that.
- When a block starts a turn, no eligible block that keeps its power has had fewer minutes off. The minutes are those in the timetable, plus those from earlier days.
- Turns that have begun go on before new ones start. When they end early, those with the most minutes get their power back first. Ties go off in the order of the list.
- "Next in line" goes by the blocks that could start a turn in that half hour, with the fewest minutes first. None of them is owed a rest. It isn't a forecast, since a block whose rest then ends may go before them.
- The cutting stops as soon as the load fits, so the last block to go off couldn't have stayed on, even in a tie.
- No turn runs over, and no rest is cut short. That holds across a lock, but new terms apply at once, even to a turn or a rest that has begun. Across midnight, it's proved when the terms stay the same.
- A block is passed over as resting only when its row shows that it is.
- A block with power draws its share of the demand, and a surge too if it was off in the period before.
- A period counts as short if it lacks even one kilowatt, by just what it lacks, and only when every eligible block is off.
- The times of the turns and the shortfalls cover just the half hours that are off or short.
- The person-hours in the dark are half an hour for each person in each period that they're off. Those at risk are each shortfall's share of the people who are still connected. Both are rounded up.

These are **proved** of changes to the plan:

- The next day keeps the demand, the supply, and the latest terms and protection. It starts unlocked, with just the water that was left, none of it released, and with each block's minutes, turn and rest as they stood at midnight.
- The store stops at exactly the water in locked hours. If it's made too small for the open hours' releases, each shrinks in proportion to what remains, rounded down to a whole megawatt. Otherwise they stay as they were.
- Setting a level or dragging a curve changes nothing but that curve. A curve that's moved whole keeps its shape in the open hours, except where it meets a limit.
- When a drag of the water without Shift enters another open hour, that hour gets the level under the pointer, to within 2 MW, or as much as its limit and the store allow. The first hour, those that a quick pointer skips, and finding the level from the pointer's place are only tested.
- The water can be moved exactly when the open hours have some, and none of it would leave the day or enter a locked hour. A move puts each open hour's release in the hour before or after, and leaves 0 where nothing moves in. It changes nothing else, and never how much is released or left.
- After any move, the opposite one can be made, and brings back the same plan, and so the same timetable.
- "Spend it for me" changes only the open hours' releases. It never raises the person-hours at risk, and raises those in the dark only to lower those at risk. It can lengthen the time that's short.

These are **proved** of the advice. "More water" means 40 MWh in one hour, or as much of that as the store and the hour's limit of 120 MW allow. No other amount is judged, so it may worsen the shortfall even in an unmarked hour.

- Each bar is the change in the day's person-hours, in the dark and at risk together, when that hour's water is taken away or more is added.
- An hour is marked exactly when more water there would worsen the shortfall, and comes with the day's figures as they'd then be.
- The best hour for more water is the unmarked one that spares the most, and the earliest in a tie. There's none only when no unmarked hour spares anyone. Of the water that's already released in open hours, the best hour is the one that spares the most.
- A locked hour is never named as the best.
- Releasing the best hour's water never lengthens the time that's short, and never raises the person-hours at risk. That "Release it" releases just that water is only tested.

These are **proved** of the lock:

- Locking changes no half hour of the timetable, and every hour keeps the terms and protection that it had. The town is taken to have been told exactly that timetable. A lock can't be moved to an earlier hour.
- Setting a level, dragging a curve, moving the water, changing the store and the search all leave the lock, and the locked hours' levels, as they were.
- A locked half hour keeps its outages, surge and shortfall, whatever is done to the open hours' curves, terms or protection.
- A block that's protected now has power from the lock on.
- "Changes" has just the blocks whose times differ from what was told, in the town's order. Each has exactly the half hours that differ, with those that touch joined.

The proofs cover the calculations in rules/, and not the page that takes your input and shows the answers. They say nothing of a calculation that stops with an error.

These are **only tested**:

- The sum that explains each period, and that it adds up as it's shown. The timetable and its person-hours are also compared with a slow, plain scheduler on generated plans, and the timetable for three days on end, and through up to five locks.
- Everything that's shown, including the marks on short periods and on the bars. Each turn and shortfall is read back from the timeline, the list and the CSV, and compared with that scheduler, and so is each row of "Changes". Chromium checks a few days' layout.
- That the names, the totals, the bars, and each turn and shortfall in the list can be made out on paper and in high contrast, going by the pixels of three days. The ordinary screen is checked in the same way, but for its bars. Paper and high contrast are emulated, and no test checks where a sheet ends.
- That a press or a slide after a typed level does what it would after Enter, by mouse and by finger, for each slider and most kinds of button. That no click or touch on a scale changes the plan, even with a broad fingertip.
- That a turn of two hours or more shows its times on a screen of 1366 by 768, and that notices leave the sum's three fields clear on screens from 320 to 1920 pixels wide.
- That each control changes the right part of the plan, that a typed level is entered, where a drag puts a curve, that "Earlier" and "Later" are disabled when the water can't move, where the focus goes, "Unlock", Undo, saving, two fingers, and two tabs at once.
- That "Spend it for me" finds a better curve. It may miss the best of all.

A saved plan is **checked each time it's read**. If it overdraws its reservoir, breaks a limit or has counts that could overflow, it isn't used, and the page opens on the first scenario.

## What the brief left open

- **Eligible** means neither protected nor resting. A turn goes on while it's needed, up to the longest turn, and then the block rests.
- **A rest doesn't give way to a shortfall.** So a period can be marked short while resting blocks have power.
- **A turn that has begun doesn't give way** to a block with fewer minutes. The fewest minutes decide who starts a turn.
- **Terms that change on a later day** apply from that day's midnight, even to a turn or a rest that began before it.
- **A locked half hour's "Next in line"** is as it was then, even if one of those blocks has since been protected. The town's "On until" and "Off until" follow the timetable as it now stands.
- **The advice under a lock** says "in open hours" where it leaves out locked water or outages, and drops a hint that the lock rules out.
- **The surge** is a percentage of the block's load, for its first half hour back.
- **Sparing people** is measured in person-hours over the whole day, by scheduling the day again. So the bars are uneven, and one can be negative.
- **A shortfall** counts its share of the people who are still connected as at risk. The bars include them, so falling short isn't free, though it can still count for less than switching a whole block off.
- **More water worsens the shortfall** if it would raise either figure under "Still short": the time, or the person-hours at risk. Such water is never advised, whatever it spares. If no other hour would spare anyone, the advice says so and "Release it" is disabled.
- **The store's slider** moves in tens, so it rests at the nearest ten to what's carried over, or to the water in locked hours.
- **The curves** hold one level for each hour, and each block takes a fixed share of the demand. It's a model to learn from, and not one to run a grid by.

## The code

| In site/src | What it has |
|-|-|
| rules/ | The model, with no vars or views. Start with promises.stet, rotation.stet, timetable.stet and lock.stet. The plain scheduler is plain.tests |
| desk.stet, moment.stet, entry.stet, advice.stet | The state: the plan and its history, the time of day, a level that's being typed, and what the water is worth |
| views/ | A file for each part of the page, beside its styles and its page tests |

The scripts in test/ drive the built page in Chromium, for what a page test can't do: a broad fingertip, and reading pixels.

It uses Stet's look, icons, data table, undo, tabs, menus, dialog, toasts, tooltips and shortcuts. The timeline isn't a data table, since it's a drawing that has to line up with the charts. The two lists beside it are.
