#!/usr/bin/env python3
"""Reads the buttons with high-contrast colors, which a page test can't turn on."""
from support.chromium import run

# Takes a picture of the window, and gives the page `shades(box)`, the luminances that are in a box.
SEE = """(async picture => {
  const bytes = Uint8Array.from(atob(picture), it => it.charCodeAt(0))
  const bitmap = await createImageBitmap(new Blob([bytes]))
  const pen = new OffscreenCanvas(bitmap.width, bitmap.height).getContext('2d')
  pen.drawImage(bitmap, 0, 0)
  const linear = it => it <= 10 ? it / 3295 : ((it / 255 + 0.055) / 1.055) ** 2.4
  window.shades = ({x, y, width, height}) => {
    const {data} = pen.getImageData(x, y, width, height)
    return Array.from({length: data.length / 4}, (_, at) => [0.2126, 0.7152, 0.0722]
      .reduce((sum, weight, part) => sum + weight * linear(data[4 * at + part]), 0))
  }
  window.contrast = shades => (Math.max(...shades) + 0.05) / (Math.min(...shades) + 0.05)
  window.box_of = node => {
    const range = document.createRange()
    range.selectNodeContents(node)
    return range.getBoundingClientRect()
  }
})"""

EASY_TO_READ, STANDS_OUT = 4.5, 3
KITE, DART = ".shape:nth-child(1)", ".shape:nth-child(2)"


def look(tab):
    tab.ask("""Promise.allSettled(document.getAnimations()
        .filter(it => it.effect.getTiming().iterations == 1).map(it => it.finished))""")
    tab.ask(f"{SEE}('{tab.send('Page.captureScreenshot')['data']}')")


def use_high_contrast(tab, scheme):
    tab.send("Emulation.setEmulatedMedia", features=[
        {"name": "forced-colors", "value": "active"},
        {"name": "prefers-color-scheme", "value": scheme}])


def expect_to_stand_out(tab, picked, other):
    look(tab)
    contrast = tab.ask(f"""contrast(['{picked}', '{other}'].flatMap(it => {{
        const {{x, y}} = document.querySelector(it).getBoundingClientRect()
        return shades({{x: x + 8, y: y + 8, width: 1, height: 1}})
    }}))""")
    assert contrast >= STANDS_OUT, f"{picked} and {other} have a contrast of {contrast:.1f}"


def the_held_shape_can_be_read_and_stands_out(tab):
    for scheme in ["light", "dark"]:
        use_high_contrast(tab, scheme)
        for held, other in [(KITE, DART), (DART, KITE)]:
            tab.press(*tab.middle_of(held))
            look(tab)
            contrast = tab.ask(f"""contrast(shades(box_of([...document.querySelector('{held}')
                .childNodes].findLast(it => it.textContent))))""")
            assert contrast >= EASY_TO_READ, f"{scheme}: {held} has a contrast of {contrast:.1f}"
            expect_to_stand_out(tab, held, other)


run([the_held_shape_can_be_read_and_stands_out])
