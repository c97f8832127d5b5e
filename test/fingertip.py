#!/usr/bin/env -S python3 -B
"""No touch on any scale changes the plan, though a browser moves a broad touch to a control nearby."""
from support.chromium import open_tab

RADIUS = 16


def touch(tab, x, heights):
    for index, y in enumerate(heights):
        point = {"x": x, "y": y, "radiusX": RADIUS, "radiusY": RADIUS}
        tab.call("Input.dispatchTouchEvent",
                 type="touchMove" if index else "touchStart", touchPoints=[point])
        tab.draw()
    tab.call("Input.dispatchTouchEvent", type="touchEnd", touchPoints=[])
    tab.draw()


def saved(tab):
    return tab.run("() => localStorage['blackout-turns']")


with open_tab() as tab:
    for width in [390, 1000]:
        # The window is too tall to scroll, and two dots are put right next to the hours.
        tab.open(width, 3000, touch=True)
        for _ in range(10):
            tab.press("#handle-supply-6", "PageDown")
            tab.press("#handle-release-8", "PageUp")
        before = saved(tab)
        labels = tab.boxes(".level span, .hours span")
        assert before and len(labels) >= 18

        for label in labels:
            x = label["x"] + label["width"] * 0.2
            top, bottom = label["top"] + 2, label["bottom"] - 2
            for heights in [[top], [bottom], [top, top - 20, top - 40], [bottom, bottom + 20, bottom + 40]]:
                touch(tab, x, heights)
                assert saved(tab) == before, f"a touch at {heights} changed the plan: {label}"

        # The numbers don't take a touch from the chart's last hour, either.
        tab.open(width, 800, touch=True)
        [chart] = tab.boxes("#water")
        touch(tab, chart["right"] - 2, [chart["bottom"] - chart["height"] * mw / 120 for mw in [60, 90, 100]])
        assert tab.run("() => document.querySelector('#handle-release-23').ariaValueNow") == "100"

        # Nor do the hours take one from the bottom of the chart above them.
        [chart] = tab.boxes("#power")
        touch(tab, chart["x"] + chart["width"] * 0.51, [chart["bottom"] - 3])
        assert tab.boxes(".town h2")[0]["text"] == "12:00"
