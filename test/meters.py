#!/usr/bin/env python3
"""Reads the meters' bars from pictures of the built page, a pixel at a time."""
import itertools
import random
import re
import sys

sys.dont_write_bytecode = True
from support.chromium import open_site

OPEN_BOARD = """board => {
  const transfer = new DataTransfer(), input = document.querySelector("input[type=file]")
  transfer.items.add(new File([JSON.stringify(board)], "board.json"))
  input.files = transfer.files
  input.dispatchEvent(new Event("change", { bubbles: true }))
}"""

# Gives the middle row of each bar on a card. A pixel is the digit of a service's color, "." for the
# bar's own gray, or " " for anything else.
READ_BARS = """async (card, png) => {
  const picture = await createImageBitmap(new Blob([Uint8Array.from(atob(png), c => c.charCodeAt(0))]))
  const pen = new OffscreenCanvas(picture.width, picture.height).getContext("2d")
  const pixel = (x, y) => pen.getImageData(x, y, 1, 1).data
  const paint = (...layers) => {
    for (pen.fillStyle of layers) pen.fillRect(0, 0, 1, 1)
    return pixel(0, 0)
  }

  pen.drawImage(picture, 0, 0)
  const machine = document.querySelector(card), bars = [...machine.querySelectorAll(".track")]
  const colors = { ".": paint(...[machine, bars[0]].map(it => getComputedStyle(it).backgroundColor)) }
  for (const tile of machine.querySelectorAll(".tile")) {
    colors[tile.dataset.color] ??= paint(getComputedStyle(tile).borderLeftColor)
  }

  const name = seen => Object.keys(colors).find(it => colors[it].every((n, i) => Math.abs(n - seen[i]) <= 4))
  return bars.map(bar => {
    const { left, right, top, height } = bar.getBoundingClientRect()
    let row = ""
    for (let x = Math.round(left); x < Math.round(right); x++) row += name(pixel(x, top + height / 2)) ?? " "
    return row
  })
}"""


def read_bars(tab, machine):
    card = f".machine[aria-label='{machine}']"
    tab.wait_for(card)
    return tab.run(READ_BARS, card, tab.call("Page.captureScreenshot")["data"])


def resize(tab, width, height):
    tab.call("Emulation.setDeviceMetricsOverride", width=width, height=height, deviceScaleFactor=1, mobile=False)


def show(tab, name, capacity, copies):
    """Opens a board of one machine. Each copy is a service's color, memory and processors."""
    services, replicas = {}, []
    for color, memory, processors in copies:
        key = f"s{color}-{memory}-{processors}"
        needs = {"memory": memory, "processors": processors}
        service = services.setdefault(key, {"needs": needs, "copies": 0, "minimum": 0, "color": color})
        service["copies"] += 1
        replicas.append({"service": key, "number": service["copies"]})
    size = dict(zip(["memory", "processors"], capacity))
    tab.run(OPEN_BOARD, {"services": services, "machines": [{"name": name, "capacity": size, "replicas": replicas}]})
    return read_bars(tab, name)


def neighbors_can_be_told_apart(tab):
    for machine, copies in {"alder": 4, "birch": 3, "cedar": 3, "elm": 3, "hazel": 3, "maple": 2}.items():
        for bar in read_bars(tab, machine):
            assert sum(pixel.isdigit() for pixel, _ in itertools.groupby(bar)) == copies, f"{machine}: {bar!r}"
    for bar in show(tab, "pine", (16, 16), [(0, 2, 2)] * 3):
        assert len(re.findall("0+", bar)) == 3, f"pine: {bar!r}"


def small_copies_fill_their_bar(tab):
    for bar in show(tab, "oak", (256, 64), [(0, 1, 0.25)] * 240):
        assert re.fullmatch(r"0+\.+", bar) and abs(bar.count("0") - 0.9375 * len(bar)) <= 2, f"oak: {bar!r}"


def draw_copies(dice):
    """Up to 600 copies in any order, of up to 600 services, which nearly always include small ones."""
    sizes = [0.001, 0.05, 0.1, 0.25, 0.5, 1, 2, 8][: dice.randint(2, 8)]
    kinds = [
        (dice.randrange(10), dice.choice(sizes), round(dice.uniform(0.001, max(sizes)), 3))
        for _ in range(dice.choice([2, 3, 12, 600]))
    ]
    return [kinds[at % len(kinds)] for at in dice.sample(range(600), dice.choice([5, 40, 200, 600]))]


def each_color_has_its_share(tab, seed):
    dice = random.Random(seed)
    resize(tab, dice.randint(320, 1400), 800)
    copies = draw_copies(dice)
    capacity = [round(sum(it[at] for it in copies) * dice.choice([1, 1.1, 3]), 3) for at in (1, 2)]
    for at, bar in enumerate(show(tab, f"m{seed}", capacity, copies)):
        report = f"seed {seed}: {bar!r}"
        widths = [(str(it[0]), it[at + 1] / capacity[at] * len(bar)) for it in copies]
        used = bar.rstrip(".")
        assert "." not in used and abs(len(used) - sum(width for _, width in widths)) <= 2, report

        # Only a copy of four pixels or more can spare one for a divider.
        assert "  " not in used and used.count(" ") <= sum(width >= 4 for _, width in widths), report

        # Each end of a stretch of color is rounded to a pixel.
        for color in {color for color, _ in widths}:
            own = [width for other, width in widths if other == color]
            slack = 2 + 2 * sum(width >= 4 for width in own)
            assert abs(used.count(color) - sum(own)) <= slack, f"color {color}, {report}"


with open_site() as tab:
    resize(tab, 1280, 800)
    neighbors_can_be_told_apart(tab)
    for seed in range(30):
        each_color_has_its_share(tab, seed)
    resize(tab, 1280, 800)
    small_copies_fill_their_bar(tab)
