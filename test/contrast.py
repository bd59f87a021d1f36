#!/usr/bin/env python3
"""In high contrast, each card has to show its words, its verdict and its owner's swatch's color.

A page test can't force colors, so this needs a real tab. It goes by the pixels in a picture of it.
"""
import itertools, json, time

from browser import open_browser

# The lost game of site/src/helpers.tests, and its move 19.
LOST = "#duel-000000050002261c243c2a3b19601a3725401d411f0b491b2f202c2d114a833faaa5z"
MOVE_19 = "#duel-000000050002261c243c2a3b19601a3725401d411f0b491b2f57624b35z"

SCREENS = list(itertools.product(["dark", "light"], [(1280, 800), (390, 800), (320, 640)]))

# Ways to look at the board: what to click, and what's then on the page.
PEEK = (".tools button", ".tools [aria-pressed=true]")
HINT = (".coach button", ".square .advised")
HOLD_A_CARD = (".own .slot", "[data-forecast]")

HELPERS = """
  const find = target => document.querySelector(target);
  const isDrawn = target => !!find(target)?.checkVisibility();
  const cardsOf = name =>
    [...document.querySelectorAll(`.square[aria-label*=": ${name}"]`)].map(({id}) => `#${id} .face`);
  let picture;

  async function develop(png) {
    const bytes = Uint8Array.from(atob(png), letter => letter.charCodeAt(0));
    const bitmap = await createImageBitmap(new Blob([bytes]));
    picture = new OffscreenCanvas(bitmap.width, bitmap.height).getContext("2d");
    picture.drawImage(bitmap, 0, 0);
  }

  // The colors in an element's part of the picture, the commonest first.
  function colors(part) {
    const box = part?.getBoundingClientRect();
    if (!box || box.width < 8 || box.height < 8) return [];
    const area = [box.x, box.y, box.width, box.height].map(length => length * devicePixelRatio);
    const counts = new Map();
    for (const pixel of new Uint32Array(picture.getImageData(...area).data.buffer)) {
      counts.set(pixel, (counts.get(pixel) ?? 0) + 1);
    }
    const channels = pixel => [0, 8, 16].map(shift => pixel >> shift & 255);
    return [...counts].sort((a, b) => b[1] - a[1]).map(([pixel]) => channels(pixel));
  }
"""


def wait_for(target):
    for _ in range(300):
        if browser.evaluate(tab, f"!!document.querySelector({json.dumps(target)})"):
            return
        time.sleep(0.1)
    raise TimeoutError(f"the page never had {target}")


def click(target, outcome):
    browser.evaluate(tab, f"find({json.dumps(target)}).click()")
    wait_for(outcome)


def set_screen(scheme, width, height):
    media = {"forced-colors": "active", "prefers-color-scheme": scheme}
    media["prefers-reduced-motion"] = "reduce"
    features = [{"name": name, "value": value} for name, value in media.items()]
    browser.call("Emulation.setEmulatedMedia", tab, features=features)
    screen = {"width": width, "height": height, "deviceScaleFactor": 2, "mobile": width < 1000}
    browser.call("Emulation.setDeviceMetricsOverride", tab, **screen)


def take_picture():
    browser.evaluate(tab, "scrollTo(0, 0)")
    browser.evaluate(tab, f"develop('{browser.call('Page.captureScreenshot', tab)['data']}')")


def colors(target):
    found = browser.evaluate(tab, f"colors(find({json.dumps(target)}))")
    assert found, f"{target} can't be seen"
    return found


def contrast(*pair):
    """WCAG's ratio, which is from 1 to 21."""
    def luminance(color):
        linear = [c / 3294.6 if c <= 10 else ((c / 255 + 0.055) / 1.055) ** 2.4 for c in color]
        return 0.2126 * linear[0] + 0.7152 * linear[1] + 0.0722 * linear[2]

    darker, lighter = sorted(map(luminance, pair))
    return (lighter + 0.05) / (darker + 0.05)


def card(name):
    return f"#square-{'ABCDE'.index(name[0]) + 5 * (int(name[1]) - 1)} .face"


def expect_readable(target, step):
    ground, *inks = colors(target)
    assert any(contrast(ground, ink) >= 7 for ink in inks), f"{step}: {target} can't be read"


def expect_the_board(count, step, has_verdicts=True):
    take_picture()
    blues, golds = [browser.evaluate(tab, f"cardsOf('{name}')") for name in ["You", "The Skeptic"]]
    assert len(blues + golds) == count
    assert set(map(card, ["D3", "B3", "A1"])) <= set(blues)
    assert set(map(card, ["E3", "A3", "C5"])) <= set(golds)

    fills = {face: colors(face)[0] for face in blues + golds}
    for blue, gold in itertools.product(blues, golds):
        assert contrast(fills[blue], fills[gold]) >= 7, f"{step}: {blue} and {gold} look alike"
    for player, faces in [("blue", blues), ("gold", golds)]:
        swatch = f".{player} .points .swatch"
        expect_readable(swatch, step)
        for face in faces:
            assert fills[face] == colors(swatch)[0], f"{step}: {face} isn't like {swatch}"
            words = "sentence" if browser.evaluate(tab, f"isDrawn('{face} .sentence')") else "gist"
            expect_readable(f"{face} .{words}", step)
            if has_verdicts:
                expect_readable(f"{face} .stamp", step)


with open_browser() as browser:
    tab = browser.open_tab(HELPERS)
    for link, moves, count, looks in [
        (MOVE_19, 19, 18, [PEEK, HOLD_A_CARD, HINT]),
        (LOST, 24, 22, [PEEK]),
    ]:
        browser.call("Page.navigate", tab, url=browser.address + link)
        wait_for(f"#move-{moves}")
        for scheme, size in SCREENS:
            step = f"move {moves}, {scheme}, {size}"
            set_screen(scheme, *size)
            expect_the_board(count, step)
            for look in looks:
                click(*look)
                expect_the_board(count, f"{step}, after {look[0]}", has_verdicts=look != PEEK)

                # Looking back and returning ends any of them.
                click(".steps :nth-child(2)", ".headline.past")
                click(".steps :last-child", ".headline:not(.past)")

    # Stet's look lets a control that's chosen keep its own colors, so those have to suit too.
    for scheme in ["dark", "light"]:
        set_screen(scheme, 1280, 800)
        click("[role=tab]", ".coach")
        take_picture()
        for part in ["b", ".ordinal"]:
            expect_readable(f"[aria-current=step] {part}", scheme)
        click("[role=tab] + *", ".brief")
        click(*HOLD_A_CARD)
        take_picture()
        for target in [".brief [aria-pressed=true]", ".slot[aria-pressed=true] .back"]:
            expect_readable(target, scheme)
