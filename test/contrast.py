#!/usr/bin/env python3
"""Reads the buttons with high-contrast colors, which a page test can't turn on."""
from support.chromium import run
from support.saves import GATE_ROUTE, puzzle, resume

# Takes a picture of the window, and gives the page `shades(box)`, the luminances that are in a box.
SEE = """(async picture => {
  const bytes = Uint8Array.from(atob(picture), it => it.charCodeAt(0))
  const bitmap = await createImageBitmap(new Blob([bytes]))
  const pen = new OffscreenCanvas(bitmap.width, bitmap.height).getContext('2d')
  pen.drawImage(bitmap, 0, 0)
  const linear = it => it <= 10 ? it / 3295 : ((it / 255 + 0.055) / 1.055) ** 2.4
  window.shades = ({x, y, width, height}) => {
    const {data} = pen.getImageData(x, y, width, height)
    return Array.from({length: data.length / 4}, (_, at) => [0.2126, 0.7152, 0.0722]
      .reduce((sum, weight, part) => sum + weight * linear(data[4 * at + part]), 0))
  }
  window.contrast = shades => (Math.max(...shades) + 0.05) / (Math.min(...shades) + 0.05)
  window.box_of = node => {
    const range = document.createRange()
    range.selectNodeContents(node)
    return range.getBoundingClientRect()
  }
})"""

EASY_TO_READ, STANDS_OUT = 4.5, 3
KITE, DART = ".shape:nth-child(1)", ".shape:nth-child(2)"


def look(tab):
    tab.ask("""Promise.allSettled(document.getAnimations()
        .filter(it => it.effect.getTiming().iterations == 1).map(it => it.finished))""")
    tab.ask(f"{SEE}('{tab.send('Page.captureScreenshot')['data']}')")


def use_high_contrast(tab, scheme):
    tab.send("Emulation.setEmulatedMedia", features=[
        {"name": "forced-colors", "value": "active"},
        {"name": "prefers-color-scheme", "value": scheme}])


def expect_to_stand_out(tab, picked, other):
    look(tab)
    contrast = tab.ask(f"""contrast(['{picked}', '{other}'].flatMap(it => {{
        const {{x, y}} = document.querySelector(it).getBoundingClientRect()
        return shades({{x: x + 8, y: y + 8, width: 1, height: 1}})
    }}))""")
    assert contrast >= STANDS_OUT, f"{picked} and {other} have a contrast of {contrast:.1f}"


def the_held_shape_can_be_read_and_stands_out(tab):
    for scheme in ["light", "dark"]:
        use_high_contrast(tab, scheme)
        for held, other in [(KITE, DART), (DART, KITE)]:
            tab.press(*tab.middle_of(held))
            look(tab)
            contrast = tab.ask(f"""contrast(shades(box_of([...document.querySelector('{held}')
                .childNodes].findLast(it => it.textContent))))""")
            assert contrast >= EASY_TO_READ, f"{scheme}: {held} has a contrast of {contrast:.1f}"
            expect_to_stand_out(tab, held, other)


# Each word or icon that shows on a control, with its contrast. A select's box stands for its
# words, which are drawn outside the document.
LABELS = """[...([...document.querySelectorAll('dialog')].at(-1) ?? document)
  .querySelectorAll('button, select')].flatMap(control => {
    const {x, y, width, height} = control.getBoundingClientRect()
    const middle = [x + width / 2, y + height / 2]
    if (!control.contains(document.elementFromPoint(...middle))) return []
    if (control.matches('select')) {
      return [[control.value, {x: x + 8, y: y + 8, width: width - 40, height: height - 16}]]
    }
    const texts = [control, ...control.querySelectorAll('*')].flatMap(it => [...it.childNodes])
      .filter(it => it.nodeType == Node.TEXT_NODE && it.data.trim())
    if (!texts.length) return [[control.ariaLabel, control.firstElementChild.getBoundingClientRect()]]
    return texts.map(it => [it.data, box_of(it)])
  }).map(([name, box]) => [name, contrast(shades(box))])"""


def expect_all_to_be_read(tab, screen):
    """Looks with the mouse away, and then over each button that's picked."""
    picked = tab.ask("""[...document.querySelectorAll('[aria-pressed=true], [aria-current]')]
        .map(it => it.getBoundingClientRect()).map(it => [it.x + 20, it.y + 20])""")
    for spot in [(0, 0)] + picked:
        tab.pointer("mouseMoved", *spot)
        look(tab)
        labels = tab.ask(LABELS)
        faint = [f"{name} ({contrast:.1f})" for name, contrast in labels if contrast < EASY_TO_READ]
        assert len(labels) > 0 and not faint, f"{screen}: {faint}"


def every_button_on_every_screen_can_be_read(tab):
    tab.resize(1280, 1100)
    mine = {"mine/1": puzzle("Mine", "twins", "dart", [(-1, 0, -2, 0)], GATE_ROUTE)}
    screens = {
        "a win": [],
        "a game": [".history button"],
        "the help": ['[aria-label="How to play"]'],
        "the list": [".current"],
        "the designer": [".current", ".makers button"],
        "an edit": [".current", '[aria-label="Edit Mine"]'],
        "a removal": [".current", '[aria-label="Remove Mine"]'],
    }
    for scheme in ["light", "dark"]:
        use_high_contrast(tab, scheme)
        for screen, buttons in screens.items():
            resume(tab, choices={"gate": GATE_ROUTE}, fewest_to_win={"gate": 2}, mine=mine)
            for button in buttons:
                tab.ask(f"document.querySelector('{button}').click()")
            expect_all_to_be_read(tab, f"{screen}, {scheme}")
            if screen == "the list":
                expect_to_stand_out(tab, ".plan[aria-current]", ".plan:not([aria-current])")


run([the_held_shape_can_be_read_and_stands_out, every_button_on_every_screen_can_be_read])
