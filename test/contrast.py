#!/usr/bin/env python3
"""In high contrast, each card has to show its words, its verdict and its owner's swatch's color.

A page test can't force colors, so this needs a real tab. It goes by the pixels in a picture of it.
"""
import itertools

from browser import FIRST_CARD, button, element, open_browser, square
from games import LOST_GAME, MOVE_19

SCREENS = list(itertools.product(["dark", "light"], [(1280, 800), (390, 800), (320, 640)]))

# Ways to look at the board: what to click, and what's then on the page.
PEEK = (button("Peek at backs"), ".tools [aria-pressed=true]")
HINT = (button("Hint"), ".square .advised")
HOLD_A_CARD = (FIRST_CARD, "[data-forecast]")

HELPERS = """
  const isDrawn = target => !!find(target)?.checkVisibility();
  const cardsOf = name => findAll(`.square[aria-label*=": ${name}"]`).map(({id}) => `#${id} .face`);
  let picture;

  async function develop(png) {
    const bytes = Uint8Array.from(atob(png), letter => letter.charCodeAt(0));
    const bitmap = await createImageBitmap(new Blob([bytes]));
    picture = new OffscreenCanvas(bitmap.width, bitmap.height).getContext("2d");
    picture.drawImage(bitmap, 0, 0);
  }

  // The colors in an element's part of the picture, the commonest first.
  function colors(part) {
    const box = part?.getBoundingClientRect();
    if (!box || box.width < 8 || box.height < 8) return [];
    const area = [box.x, box.y, box.width, box.height].map(length => length * devicePixelRatio);
    const counts = new Map();
    for (const pixel of new Uint32Array(picture.getImageData(...area).data.buffer)) {
      counts.set(pixel, (counts.get(pixel) ?? 0) + 1);
    }
    const channels = pixel => [0, 8, 16].map(shift => pixel >> shift & 255);
    return [...counts].sort((a, b) => b[1] - a[1]).map(([pixel]) => channels(pixel));
  }
"""


def click_to_get(target, outcome):
    tab.click(target)
    tab.wait_for(outcome)


def force_colors(scheme):
    media = {"forced-colors": "active", "prefers-color-scheme": scheme}
    media["prefers-reduced-motion"] = "reduce"
    features = [{"name": name, "value": value} for name, value in media.items()]
    tab.call("Emulation.setEmulatedMedia", features=features)


def take_picture():
    tab.evaluate("scrollTo(0, 0)")
    tab.evaluate(f"develop('{tab.call('Page.captureScreenshot')['data']}')")


def colors(target):
    found = tab.evaluate(f"colors({element(target)})")
    assert found, f"{target} can't be seen"
    return found


def contrast(*pair):
    """WCAG's ratio, which is from 1 to 21."""
    def luminance(color):
        linear = [c / 3294.6 if c <= 10 else ((c / 255 + 0.055) / 1.055) ** 2.4 for c in color]
        return 0.2126 * linear[0] + 0.7152 * linear[1] + 0.0722 * linear[2]

    darker, lighter = sorted(map(luminance, pair))
    return (lighter + 0.05) / (darker + 0.05)


def card(name):
    return f"{square(name)} .face"


def expect_readable(target, step):
    ground, *inks = colors(target)
    assert any(contrast(ground, ink) >= 7 for ink in inks), f"{step}: {target} can't be read"


def expect_the_board(count, step, has_verdicts=True):
    take_picture()
    blues, golds = [tab.evaluate(f"cardsOf('{name}')") for name in ["You", "The Skeptic"]]
    assert len(blues + golds) == count
    assert set(map(card, ["D3", "B3", "A1"])) <= set(blues)
    assert set(map(card, ["E3", "A3", "C5"])) <= set(golds)

    fills = {face: colors(face)[0] for face in blues + golds}
    for blue, gold in itertools.product(blues, golds):
        assert contrast(fills[blue], fills[gold]) >= 7, f"{step}: {blue} and {gold} look alike"
    for player, faces in [("blue", blues), ("gold", golds)]:
        swatch = f".{player} .points .swatch"
        expect_readable(swatch, step)
        for face in faces:
            assert fills[face] == colors(swatch)[0], f"{step}: {face} isn't like {swatch}"
            words = "sentence" if tab.evaluate(f"isDrawn('{face} .sentence')") else "gist"
            expect_readable(f"{face} .{words}", step)
            if has_verdicts:
                expect_readable(f"{face} .stamp", step)


with open_browser() as browser:
    tab = browser.open_tab(HELPERS)
    for link, moves, count, looks in [
        (MOVE_19, 19, 18, [PEEK, HOLD_A_CARD, HINT]),
        (LOST_GAME, 24, 22, [PEEK]),
    ]:
        tab.visit(link)
        tab.wait_for(f"#move-{moves}")
        for scheme, size in SCREENS:
            step = f"move {moves}, {scheme}, {size}"
            force_colors(scheme)
            tab.set_screen(*size, scale=2)
            expect_the_board(count, step)
            for look in looks:
                click_to_get(*look)
                expect_the_board(count, f"{step}, after {look[0]}", has_verdicts=look != PEEK)

                # Looking back and returning ends any of them.
                click_to_get(button("Back"), ".headline.past")
                click_to_get(button("Return to the game"), ".headline:not(.past)")

    # Stet's look lets a control that's chosen keep its own colors, so those have to suit too.
    tab.set_screen(1280, 800, scale=2)
    for scheme in ["dark", "light"]:
        force_colors(scheme)
        click_to_get(button("Duel"), ".coach")
        take_picture()
        for part in ["b", ".ordinal"]:
            expect_readable(f"[aria-current=step] {part}", scheme)
        click_to_get(button("Puzzles"), ".brief")
        click_to_get(*HOLD_A_CARD)
        take_picture()
        for target in [".brief [aria-pressed=true]", ".slot[aria-pressed=true] .back"]:
            expect_readable(target, scheme)
