#!/usr/bin/env -S python3 -B
"""The timetable can be made out on paper and in high contrast, going by the pixels that are drawn."""
from support.chromium import open_tab

# Each has a medium, forced colors, a color scheme, and whether it shows backgrounds.
LOOKS = {
    "paper": ("print", "none", "light", False),
    "paper with backgrounds": ("print", "none", "light", True),
    "light high contrast": ("screen", "active", "light", True),
    "dark high contrast": ("screen", "active", "dark", True),
}

# A printout leaves white for each background that the page doesn't insist on.
DROP_BACKGROUNDS = """() => {
  for (const element of document.querySelectorAll("*")) {
    const style = getComputedStyle(element)
    if (style.printColorAdjust == "exact") continue
    element.style.transition = "none"
    element.style.background = style.backgroundColor == "rgba(0, 0, 0, 0)" ? "none" : "white"
  }
}"""

# Names the matches that are too faint. Text is compared with the rest of its own box. A mark is
# compared with a picture that lacks it, and has to show along most of its width.
FIND_FAINT = """async (selector, picture, without) => {
  const load = async base64 => {
    const bitmap = await createImageBitmap(new Blob([Uint8Array.from(atob(base64), c => c.charCodeAt())]))
    const pen = new OffscreenCanvas(bitmap.width, bitmap.height).getContext("2d")
    pen.drawImage(bitmap, 0, 0)
    return pen
  }
  const linear = byte => byte <= 10 ? byte / 3294.6 : ((byte / 255 + 0.055) / 1.055) ** 2.4
  const lights = (pen, box) => {
    const bytes = pen.getImageData(...box).data
    return Array.from({ length: bytes.length / 4 }, (_, at) =>
      [0.2126, 0.7152, 0.0722].reduce((sum, weight, i) => sum + weight * linear(bytes[4 * at + i]), 0.05))
  }
  const [shown, hidden] = [await load(picture), without && await load(without)]

  return [...document.querySelectorAll(selector)].filter(element => {
    const range = new Range()
    if (!hidden) range.selectNodeContents(element.lastChild)
    const rect = (hidden ? element : range).getBoundingClientRect()
    const box = [rect.x, rect.y, rect.width, rect.height].map(Math.round)
    if (box[2] == 0 || box[3] == 0) return true
    const here = lights(shown, box)
    if (!hidden) return Math.max(...here) / Math.min(...here) < 4.5

    const columns = new Set()
    lights(hidden, box).forEach((behind, at) => {
      if (Math.max(behind / here[at], here[at] / behind) >= 3) columns.add(at % box[2])
    })
    return columns.size < 0.6 * box[2]
  }).map(element => `${element.closest("[id]")?.id} ${element.className} ${element.textContent}`)
}"""


def picture(tab):
    tab.draw()
    return tab.call("Page.captureScreenshot", optimizeForSpeed=True)["data"]


def faint_marks(tab, selector, shown):
    show = "(selector, value) => document.querySelectorAll(selector).forEach(it => it.style.visibility = value)"
    tab.run(show, selector, "hidden")
    without = picture(tab)
    tab.run(show, selector, "")
    return tab.run(FIND_FAINT, selector, shown, without)


def open_in(tab, look, width):
    media, forced, scheme, _ = LOOKS[look]
    features = {"forced-colors": forced, "prefers-color-scheme": scheme, "prefers-reduced-motion": "reduce"}
    tab.call("Emulation.setEmulatedMedia", media=media,
             features=[{"name": name, "value": value} for name, value in features.items()])
    tab.open(width, 2400)


def find_faint(tab, look):
    if not LOOKS[look][3]:
        tab.run(DROP_BACKGROUNDS)
    shown = picture(tab)
    faint = tab.run(FIND_FAINT, ".timeline button, .town li b, #dark, #short", shown, None)
    for selector in [".turn", ".shortfall", ".shortfall span", ".worths span"]:
        faint += faint_marks(tab, selector, shown)
    return faint


with open_tab() as tab:
    faults = []
    for look in LOOKS:
        open_in(tab, look, 740)
        assert [len(tab.boxes(it)) for it in [".timeline button", ".turn", ".shortfall"]] == [16, 26, 1]
        if faint := find_faint(tab, look):
            faults.append(f"{look}: {len(faint)} can't be made out, such as {faint[:3]}")
    assert not faults, "\n".join(faults)
