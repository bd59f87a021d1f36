#!/usr/bin/env python3
"""In high contrast, each card has to show whose it is, just as the swatch by that player's score does.

A page test can't force colors, so this needs a real tab. It goes by the pixels in a picture of it.
"""
import itertools, json, time

from browser import open_browser

# Move 19 of the lost game of site/src/helpers.tests.
MOVE_19 = "#duel-000000050002261c243c2a3b19601a3725401d411f0b491b2f57624b35z"

HELPERS = """
  const find = target => document.querySelector(target);
  let picture;

  async function develop(png) {
    const bytes = Uint8Array.from(atob(png), letter => letter.charCodeAt(0));
    const bitmap = await createImageBitmap(new Blob([bytes]));
    picture = new OffscreenCanvas(bitmap.width, bitmap.height).getContext("2d");
    picture.drawImage(bitmap, 0, 0);
  }

  // The colors in an element's part of the picture, the commonest first.
  function colors(part) {
    const box = part?.getBoundingClientRect();
    if (!box || box.width < 8 || box.height < 8) return [];
    const area = [box.x, box.y, box.width, box.height].map(length => length * devicePixelRatio);
    const counts = new Map();
    for (const pixel of new Uint32Array(picture.getImageData(...area).data.buffer)) {
      counts.set(pixel, (counts.get(pixel) ?? 0) + 1);
    }
    const channels = pixel => [0, 8, 16].map(shift => pixel >> shift & 255);
    return [...counts].sort((a, b) => b[1] - a[1]).map(([pixel]) => channels(pixel));
  }
"""


def wait_for(target):
    for _ in range(300):
        if browser.evaluate(tab, f"!!document.querySelector({json.dumps(target)})"):
            return
        time.sleep(0.1)
    raise TimeoutError(f"the page never had {target}")


def click(target, outcome):
    browser.evaluate(tab, f"find({json.dumps(target)}).click()")
    wait_for(outcome)


def set_screen(scheme, width, height):
    media = {"forced-colors": "active", "prefers-color-scheme": scheme}
    media["prefers-reduced-motion"] = "reduce"
    features = [{"name": name, "value": value} for name, value in media.items()]
    browser.call("Emulation.setEmulatedMedia", tab, features=features)
    screen = {"width": width, "height": height, "deviceScaleFactor": 2, "mobile": width < 1000}
    browser.call("Emulation.setDeviceMetricsOverride", tab, **screen)


def take_picture():
    browser.evaluate(tab, "scrollTo(0, 0)")
    browser.evaluate(tab, f"develop('{browser.call('Page.captureScreenshot', tab)['data']}')")


def colors(target):
    found = browser.evaluate(tab, f"colors(find({json.dumps(target)}))")
    assert found, f"{target} can't be seen"
    return found


def contrast(*pair):
    """WCAG's ratio, which is from 1 to 21."""
    def luminance(color):
        linear = [c / 3294.6 if c <= 10 else ((c / 255 + 0.055) / 1.055) ** 2.4 for c in color]
        return 0.2126 * linear[0] + 0.7152 * linear[1] + 0.0722 * linear[2]

    darker, lighter = sorted(map(luminance, pair))
    return (lighter + 0.05) / (darker + 0.05)


def card(name):
    return f"#square-{'ABCDE'.index(name[0]) + 5 * (int(name[1]) - 1)} .face"


def expect_owners(blues, golds, step):
    take_picture()
    for blue, gold in zip(blues, golds):
        ratio = contrast(colors(blue)[0], colors(gold)[0])
        assert ratio >= 7, f"{step}: {blue} and {gold} look alike"
    for player, cards in [("blue", blues), ("gold", golds)]:
        swatch = colors(f".{player} .points .swatch")[0]
        for face in cards:
            assert colors(face)[0] == swatch, f"{step}: {face} isn't like {player}'s swatch"


with open_browser() as browser:
    tab = browser.open_tab(HELPERS)
    browser.call("Page.navigate", tab, url=browser.address + MOVE_19)
    wait_for("#move-19")

    # Each has a true card, a false one and an undecided one.
    blues, golds = [list(map(card, names.split())) for names in ["D3 B3 A1", "E3 A3 C5"]]
    for scheme, size in itertools.product(["dark", "light"], [(1280, 800), (390, 800)]):
        set_screen(scheme, *size)
        expect_owners(blues, golds, f"{scheme}, {size}")
        click(".tools button", ".tools [aria-pressed=true]")
        expect_owners(blues, golds, f"{scheme}, {size}, peeking")
        click(".tools button", ".tools [aria-pressed=false]")
