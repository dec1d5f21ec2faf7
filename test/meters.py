#!/usr/bin/env python3
"""Reads the meters' bars from pictures of the built page, a pixel at a time."""
import itertools
import re
import sys

sys.dont_write_bytecode = True
from support.chromium import open_site

OPEN_BOARD = """board => {
  const transfer = new DataTransfer(), input = document.querySelector("input[type=file]")
  transfer.items.add(new File([JSON.stringify(board)], "board.json"))
  input.files = transfer.files
  input.dispatchEvent(new Event("change", { bubbles: true }))
}"""

# Gives the middle row of each bar on a card. A pixel is the digit of a service's color, "." for the
# bar's own gray, or " " for anything else.
READ_BARS = """async (card, png) => {
  const picture = await createImageBitmap(new Blob([Uint8Array.from(atob(png), c => c.charCodeAt(0))]))
  const pen = new OffscreenCanvas(picture.width, picture.height).getContext("2d")
  const pixel = (x, y) => pen.getImageData(x, y, 1, 1).data
  const paint = (...layers) => {
    for (pen.fillStyle of layers) pen.fillRect(0, 0, 1, 1)
    return pixel(0, 0)
  }

  pen.drawImage(picture, 0, 0)
  const machine = document.querySelector(card), bars = [...machine.querySelectorAll(".track")]
  const colors = { ".": paint(...[machine, bars[0]].map(it => getComputedStyle(it).backgroundColor)) }
  for (const tile of machine.querySelectorAll(".tile")) {
    colors[tile.dataset.color] ??= paint(getComputedStyle(tile).borderLeftColor)
  }

  const name = seen => Object.keys(colors).find(it => colors[it].every((n, i) => Math.abs(n - seen[i]) <= 4))
  return bars.map(bar => {
    const { left, right, top, height } = bar.getBoundingClientRect()
    let row = ""
    for (let x = Math.round(left); x < Math.round(right); x++) row += name(pixel(x, top + height / 2)) ?? " "
    return row
  })
}"""


def read_bars(tab, machine):
    card = f".machine[aria-label='{machine}']"
    tab.wait_for(card)
    return tab.run(READ_BARS, card, tab.call("Page.captureScreenshot")["data"])


def resize(tab, width, height):
    tab.call("Emulation.setDeviceMetricsOverride", width=width, height=height, deviceScaleFactor=1, mobile=False)


def show(tab, name, capacity, copies):
    """Opens a board of one machine. Each copy is a service's color, memory and processors."""
    services, replicas = {}, []
    for color, memory, processors in copies:
        key = f"s{color}-{memory}-{processors}"
        needs = {"memory": memory, "processors": processors}
        service = services.setdefault(key, {"needs": needs, "copies": 0, "minimum": 0, "color": color})
        service["copies"] += 1
        replicas.append({"service": key, "number": service["copies"]})
    size = dict(zip(["memory", "processors"], capacity))
    tab.run(OPEN_BOARD, {"services": services, "machines": [{"name": name, "capacity": size, "replicas": replicas}]})
    return read_bars(tab, name)


def neighbors_can_be_told_apart(tab):
    for machine, copies in {"alder": 4, "birch": 3, "cedar": 3, "elm": 3, "hazel": 3, "maple": 2}.items():
        for bar in read_bars(tab, machine):
            assert sum(pixel.isdigit() for pixel, _ in itertools.groupby(bar)) == copies, f"{machine}: {bar!r}"
    for bar in show(tab, "pine", (16, 16), [(0, 2, 2)] * 3):
        assert len(re.findall("0+", bar)) == 3, f"pine: {bar!r}"


def small_copies_fill_their_bar(tab):
    for bar in show(tab, "oak", (256, 64), [(0, 1, 0.25)] * 240):
        assert re.fullmatch(r"0+\.+", bar) and abs(bar.count("0") - 0.9375 * len(bar)) <= 2, f"oak: {bar!r}"


with open_site() as tab:
    resize(tab, 1280, 800)
    neighbors_can_be_told_apart(tab)
    small_copies_fill_their_bar(tab)
