#!/usr/bin/env -S python3 -B
"""The timetable can be made out on the screen, on paper and in high contrast, going by its pixels."""
import re

from support.chromium import open_tab

# Each has a medium, forced colors, a color scheme, and whether it shows backgrounds.
LOOKS = {
    "screen": ("screen", "none", "light", True),
    "paper": ("print", "none", "light", False),
    "paper with backgrounds": ("print", "none", "light", True),
    "light high contrast": ("screen", "active", "light", True),
    "dark high contrast": ("screen", "active", "dark", True),
}

# A printout leaves white for each background that the page doesn't insist on.
DROP_BACKGROUNDS = """() => {
  for (const element of document.querySelectorAll("*")) {
    const style = getComputedStyle(element)
    if (style.printColorAdjust == "exact") continue
    element.style.transition = "none"
    element.style.background = style.backgroundColor == "rgba(0, 0, 0, 0)" ? "none" : "white"
  }
}"""

# Names the matches that are too faint. Text is compared with the rest of its own box. A mark is
# compared with a picture that lacks it, and has to show along most of its width.
FIND_FAINT = """async (selector, picture, without) => {
  const load = async base64 => {
    const bitmap = await createImageBitmap(new Blob([Uint8Array.from(atob(base64), c => c.charCodeAt())]))
    const pen = new OffscreenCanvas(bitmap.width, bitmap.height).getContext("2d")
    pen.drawImage(bitmap, 0, 0)
    return pen
  }
  const linear = byte => byte <= 10 ? byte / 3294.6 : ((byte / 255 + 0.055) / 1.055) ** 2.4
  const lights = (pen, box) => {
    const bytes = pen.getImageData(...box).data
    return Array.from({ length: bytes.length / 4 }, (_, at) =>
      [0.2126, 0.7152, 0.0722].reduce((sum, weight, i) => sum + weight * linear(bytes[4 * at + i]), 0.05))
  }
  const [shown, hidden] = [await load(picture), without && await load(without)]

  return [...document.querySelectorAll(selector)].filter(element => {
    const range = new Range()
    if (!hidden) range.selectNodeContents(element.lastChild)
    const rect = (hidden ? element : range).getBoundingClientRect()
    const box = [rect.x, rect.y, rect.width, rect.height].map(Math.round)
    if (box[2] == 0 || box[3] == 0) return true
    const here = lights(shown, box)
    if (!hidden) return Math.max(...here) / Math.min(...here) < 4.5

    const columns = new Set()
    lights(hidden, box).forEach((behind, at) => {
      if (Math.max(behind / here[at], here[at] / behind) >= 3) columns.add(at % box[2])
    })
    return columns.size < 0.6 * box[2]
  }).map(element => `${element.closest("[id]")?.id} ${element.className} ${element.textContent}`)
}"""


def picture(tab):
    tab.draw()
    return tab.call("Page.captureScreenshot", optimizeForSpeed=True)["data"]


def faint_marks(tab, selector, shown):
    show = "(selector, value) => document.querySelectorAll(selector).forEach(it => it.style.visibility = value)"
    tab.run(show, selector, "hidden")
    without = picture(tab)
    tab.run(show, selector, "")
    return tab.run(FIND_FAINT, selector, shown, without)


def open_in(tab, look, width):
    media, forced, scheme, _ = LOOKS[look]
    features = {"forced-colors": forced, "prefers-color-scheme": scheme, "prefers-reduced-motion": "reduce"}
    tab.call("Emulation.setEmulatedMedia", media=media,
             features=[{"name": name, "value": value} for name, value in features.items()])
    tab.open(width, 3200)


def find_faint(tab, look):
    if not LOOKS[look][3]:
        tab.run(DROP_BACKGROUNDS)
    assert tab.run("() => document.documentElement.scrollHeight <= innerHeight")
    shown = picture(tab)
    faint = tab.run(FIND_FAINT, ".timeline button, .town li b, #dark, #short", shown, None)

    # The ordinary screen dims some bars, and a shortfall's stripe under its flag.
    dimmed = [] if look == "screen" else [".shortfall", ".worths span"]
    for selector in [".turn", ".shortfall span"] + dimmed:
        faint += faint_marks(tab, selector, shown)
    return faint


def click(tab, selector, text):
    tab.run("""(selector, text) => [...document.querySelectorAll(selector)]
      .find(it => it.textContent.trim().startsWith(text)).click()""", selector, text)
    tab.draw()


def expect_listed_times_drawn(tab):
    """The timeline has a mark for each turn and shortfall in the list, in its place."""
    click(tab, "[role=tab]", "List")
    listed = [it["text"] for it in tab.boxes("tbody td, #shortfalls b")]
    click(tab, "[role=tab]", "Timeline")
    day = tab.boxes(".track")[0]
    drawn = []
    for mark in tab.boxes(".turn, .shortfall"):
        edges = [round((mark[side] - day["x"]) / day["width"] * 48) for side in ["left", "right"]]
        drawn.append("–".join(f"{edge // 2:02}:{edge % 2 * 30:02}" for edge in edges))
    assert drawn == re.findall(r"\d\d:\d\d–\d\d:\d\d", " ".join(listed))


def load_day(tab, scenario):
    """Loads a scenario, locks it, and protects a block that has been off."""
    click(tab, "button", "Scenarios")
    click(tab, "[role=menuitem]", scenario)
    click(tab, "button", "Lock before")
    click(tab, ".timeline button", "Hillcrest")


with open_tab() as tab:
    faults = []
    for look in LOOKS:
        # A sheet of paper is about 740 pixels across.
        for scenario, width in [(None, 740), ("Cold snap", 390), ("Heat wave", 1366)]:
            open_in(tab, look, width)
            if scenario:
                load_day(tab, scenario)
            else:
                counts = [len(tab.boxes(it)) for it in [".timeline button", ".turn", ".shortfall"]]
                assert counts == [16, 26, 1]
            expect_listed_times_drawn(tab)
            if faint := find_faint(tab, look):
                faults.append(f"{look}, {scenario or 'the opening day'}: {len(faint)} are faint, as {faint[:3]}")
    assert not faults, "\n".join(faults)
