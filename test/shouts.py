#!/usr/bin/env python3
"""A cascade has to be seen, card by card, when its move is made, and at no other time.

A page test skips all animations, so this needs a real tab. It doesn't watch the clock. Straight
after a step it winds the page's animations forward, and notes what would be seen at each moment.
"""
import json

from browser import FIRST_CARD, SAVE_KEY, button, open_browser, square
from games import AFTER_FLIP, BEFORE_FLIP

SAVE = {"mode": "puzzles", "puzzle": {"setup": {"puzzle": 4}}}

# In puzzle 5, flipping B3 changes these in this order. E3 turns true, and the rest false.
CASCADE = ["B3", "C3", "D3", "E3", "B4", "D4", "B5"]
LIARS = [name for name in CASCADE if name != "E3"]

# A verdict with no delay still takes this many milliseconds to be stamped.
AT_ONCE = 400

HELPERS = f"localStorage['{SAVE_KEY}'] ??= JSON.stringify({json.dumps(SAVE)});" + """
  const appearance = target => new Promise((done, fail) => {
    setTimeout(fail, 30000);
    const look = () => find(target) && done();
    const everything = {subtree: true, childList: true, attributes: true};
    new MutationObserver(look).observe(document, everything);
    look();
  });

  function isSeen(part) {
    if (!part?.checkVisibility({visibilityProperty: true})) return false;
    const box = part.getBoundingClientRect();
    const isInWindow =
      box.top >= 0 && box.left >= 0 && box.bottom <= innerHeight && box.right <= innerWidth;
    return isInWindow && box.width >= 20 && getComputedStyle(part).opacity > 0.9;
  }

  // For each card, the moments when it shouts, and the last when its verdict is still to come.
  function film() {
    const animations = document.getAnimations().map(each => [each, each.currentTime]);
    const windTo = ms => animations.forEach(([each, start]) => each.currentTime = start + ms);
    const cards = findAll(".square:has(.laid)");
    const name = card => card.querySelector(".name").textContent;
    const color = card => getComputedStyle(card.querySelector(".face")).backgroundColor;

    // It goes backward, so that each card's final color is known.
    const shouts = {}, hidden = {}, colors = {};
    for (let ms = 5000; ms >= 0; ms -= 20) {
      windTo(ms);
      for (const card of cards) {
        const shout = card.querySelector(".shout");
        if (isSeen(shout) && shout.textContent == "Liar!") (shouts[name(card)] ??= []).unshift(ms);
        colors[name(card)] ??= color(card);
        const hasLanded = isSeen(card.querySelector(".stamp")) && color(card) == colors[name(card)];
        if (!hasLanded) hidden[name(card)] ??= ms;
      }
    }
    return {shouts, hidden};
  }

  // Clicks each target once it's there, and films from the moment that `outcome` appears.
  async function play(targets, outcome) {
    for (const target of targets) {
      await appearance(target);
      find(target).click();
    }
    await appearance(outcome);
    return film();
  }
"""

B3, E5 = square("B3"), square("E5")
FLIP_B3 = [B3, button("Flip B3")]
IS_FLIPPED = f".board:has({B3} .lock):has({E5} .vacancy)"
IS_AT_START = f".board:has({B3} .laid):not(:has(.lock))"


def lay(name):
    """What to click, to lay the first card there."""
    return [FIRST_CARD, f"body:has([data-forecast]) {square(name)}"]


def play(targets, outcome):
    film = tab.evaluate(f"play({json.dumps(targets)}, {json.dumps(outcome)})")
    assert film, f"clicking {targets} didn't lead to {outcome}"
    return film


def wait_for_a_new_page():
    tab.wait_for_value("!window.isOld && !!find('.board')", True)
    tab.evaluate("window.isOld = true")


def is_one_by_one(moments):
    return all(later - earlier >= 100 for earlier, later in zip(moments, moments[1:]))


def expect_the_cascade(film):
    shouts, hidden = film["shouts"], film["hidden"]
    assert sorted(shouts) == sorted(LIARS), f"these were seen to shout: {sorted(shouts)}"
    starts = [shouts[name][0] for name in LIARS]
    assert starts[0] <= AT_ONCE and is_one_by_one(starts), f"the shouts began at {starts}"
    lengths = [shouts[name][-1] - shouts[name][0] for name in LIARS]
    assert all(1000 <= length <= 2000 for length in lengths), f"the shouts lasted {lengths}"
    landings = [hidden[name] for name in CASCADE]
    assert is_one_by_one(landings), f"the verdicts landed at {landings}"


def expect_quiet(step, film):
    assert not film["shouts"], f"after {step}, these shouted: {sorted(film['shouts'])}"
    late = {name: ms for name, ms in film["hidden"].items() if ms > AT_ONCE}
    assert not late, f"after {step}, these verdicts were late: {late}"


with open_browser() as browser:
    tab = browser.open_tab(HELPERS)
    tab.set_screen(1280, 800)
    wait_for_a_new_page()
    expect_the_cascade(play(FLIP_B3, IS_FLIPPED))

    # The cascade is still playing as this begins.
    lay_and_undo = lay("E5") + [button("Undo", within=f"body:has({E5} .laid)")]
    expect_quiet("Undo", play(lay_and_undo, IS_FLIPPED))

    tab.call("Page.reload")
    wait_for_a_new_page()
    expect_quiet("a reload", play([], IS_FLIPPED))

    there_and_back = [button("Duel"), button("Puzzles", within="body:has(.welcome)")]
    expect_quiet("a change of mode", play(there_and_back, IS_FLIPPED))
    expect_quiet("a second Undo", play([button("Undo")], IS_AT_START))
    expect_the_cascade(play(FLIP_B3, IS_FLIPPED))

    # This cascade is still playing too.
    expect_quiet("Back", play([button("Back")], IS_AT_START))
    expect_quiet("Forward", play([button("Forward")], IS_FLIPPED))

    for link, outcome in [(BEFORE_FLIP, "#move-15"), (AFTER_FLIP, f"{B3} .lock")]:
        tab.evaluate(f"location.hash = '{link}'")
        expect_quiet("opening a link", play([], outcome))

    # On a phone the Flip button is far below the board, which has to be back for the first shout.
    tab.set_screen(375, 667)
    play([button("Puzzles"), button("Start over"), B3], FLIP_B3[1])
    tab.evaluate("scrollTo(0, document.body.scrollHeight)")
    expect_the_cascade(play(FLIP_B3[1:], IS_FLIPPED))

    # A result grows into its place, and all of it has to be in sight once it has.
    tab.evaluate("scrollTo(0, document.body.scrollHeight)")
    play(lay("A2"), ".headline.over")
    for part in [".headline", ".headline button", ".board"]:
        tab.evaluate("document.getAnimations().forEach(each => each.finish())")
        assert tab.evaluate(f"isSeen(find('{part}'))"), f"{part} is out of sight"
