# Blackout Turns

When there isn't enough electricity, somebody has to go without. On this page you drag a day's demand and supply for a made-up town, and spend a small reservoir on the gap. What's left becomes a timetable of rotating outages for 16 blocks, and the page shows which hour of stored water spares the most people.

It's written in Stet, and runs in the browser with no server. Stet's pages are experimental, and this one has only been tried in Chromium.

## Using it

- **Drag a dot** on a curve, or sweep sideways to redraw several hours. Shift moves the whole curve. With the keys, Tab to a curve and use the arrows.
- **Draw on the water chart** to release the reservoir. The bars under it show what each hour's water spares, and what 40 MWh more would. "Release it" takes the best hour, and "Spend it for me" searches for a better curve.
- **Press a block's name** in the timetable to protect it. The sliders set the store, the surge, the longest turn and the rest after one.
- **Pick a time, or play the day,** to see the town's lights and the sum for that half hour.
- **"Next day"** carries over each block's minutes and the water that's left. The timetable can be read as a list, or downloaded as CSV.

The plan is kept in the browser, and changes can be undone until you reload.

    stet run --watch    # serves the page, with Node 22.15 or later
    stet test           # runs the tests, some of them in Chromium
    stet prove          # proves the claims
    stet release        # writes the site to site/dist

## The rules

These are **proved** for every plan, and every half hour of its timetable:

- A protected block is never switched off.
- The releases never add up to more than the stored energy, and the next day starts with just what was left.
- When a block starts a turn, no eligible block that keeps its power has had fewer minutes off. When turns end early, those with the most minutes get their power back first. The minutes are those in the timetable, plus those from earlier days.
- A block with power draws its share of the demand, and a surge too if it was off in the period before.
- A period is short by just what the supply and the water don't cover, and only when every eligible block is off.
- The cutting stops as soon as the load fits.
- Only eligible blocks go off. That goes by a count of how long each has been off or on, and the counting is only tested.

It's also proved that joining periods into turns loses none and adds none, and that the hour that's named as best has the highest of the bars that it's chosen from.

These are **only tested**:

- No turn runs over, no rest is cut short, and ties go in the order of the list. The whole timetable is compared with a slow, plain scheduler on generated plans.
- The person-hours, and so the height of each bar.
- "Spend it for me" changes only the releases, and never leaves more people at risk. It may accept more outages to cover a shortfall, and it may miss the best curve of all.
- Everything that's drawn, including the marks on short periods, and dragging, Undo, saving and the CSV.

## What the brief left open

- **Eligible** means neither protected nor resting. A turn that has begun goes on while it's needed, up to the longest turn, and then the block rests. So a period can be marked short while resting blocks have power.
- **The surge** is a percentage of the block's load, for its first half hour back.
- **Sparing people** is measured in person-hours over the whole day, by scheduling the day again. So the bars are uneven, and one can be negative.
- **A shortfall** counts its share of the people who are still connected as at risk. The bars include them, or falling short would look like a saving.
- **The curves** hold one level for each hour, and each block takes a fixed share of the demand. It's a model to learn from, and not one to run a grid by.

## The code

| In site/src | What it has |
|-|-|
| rules/ | The model, with no vars or views. Start with promises.stet, rotation.stet and timetable.stet |
| desk.stet, moment.stet, advice.stet | The state: the plan and its history, the time of day, and what the water is worth |
| views/ | A file for each part of the page, beside its styles and its page tests |

It uses Stet's look, icons, data table, undo, tabs, menus, dialog, toasts, tooltips and shortcuts. The timeline isn't a data table, since it's a drawing that has to line up with the charts. The list beside it is one.
