#!/usr/bin/env python3
"""A cascade has to be seen, card by card, when its move is made, and at no other time.

A page test skips all animations, so this needs a real tab. It doesn't watch the clock. Straight
after a step it winds the page's animations forward, and notes what would be seen at each moment.
"""
import json, time

from browser import SAVE_KEY, open_browser

SAVE = {"mode": "puzzles", "puzzle": {"setup": {"puzzle": 4}}}

# In puzzle 5, flipping B3 changes these in this order. E3 turns true, and the rest false.
CASCADE = ["B3", "C3", "D3", "E3", "B4", "D4", "B5"]
LIARS = [name for name in CASCADE if name != "E3"]

# Two friends' duel, just before and just after a flip of B3 that exposes three liars.
BEFORE_FLIP = "#duel-000000050000261c243c2a3b19601a3725401d411f3dba0ce4z"
AFTER_FLIP = "#duel-000000050000261c243c2a3b19601a3725401d411f0be28aaa68z"

# A verdict with no delay still takes this many milliseconds to be stamped.
AT_ONCE = 400

HELPERS = f"localStorage['{SAVE_KEY}'] ??= JSON.stringify({json.dumps(SAVE)});" + """
  const find = target => document.querySelector(target);

  const appearance = target => new Promise((done, fail) => {
    setTimeout(fail, 30000);
    const look = () => find(target) && done();
    const everything = {subtree: true, childList: true, attributes: true};
    new MutationObserver(look).observe(document, everything);
    look();
  });

  function isSeen(part) {
    if (!part?.checkVisibility({visibilityProperty: true})) return false;
    const box = part.getBoundingClientRect();
    const isInWindow =
      box.top >= 0 && box.left >= 0 && box.bottom <= innerHeight && box.right <= innerWidth;
    return isInWindow && box.width >= 20 && getComputedStyle(part).opacity > 0.9;
  }

  // For each card, the moments when it shouts, and the last when its verdict is still to come.
  function film() {
    const animations = document.getAnimations().map(each => [each, each.currentTime]);
    const windTo = ms => animations.forEach(([each, start]) => each.currentTime = start + ms);
    const cards = [...document.querySelectorAll(".square:has(.laid)")];
    const name = card => card.querySelector(".name").textContent;
    const color = card => getComputedStyle(card.querySelector(".face")).backgroundColor;

    // It goes backward, so that each card's final color is known.
    const shouts = {}, hidden = {}, colors = {};
    for (let ms = 5000; ms >= 0; ms -= 20) {
      windTo(ms);
      for (const card of cards) {
        const shout = card.querySelector(".shout");
        if (isSeen(shout) && shout.textContent == "Liar!") (shouts[name(card)] ??= []).unshift(ms);
        colors[name(card)] ??= color(card);
        const hasLanded = isSeen(card.querySelector(".stamp")) && color(card) == colors[name(card)];
        if (!hasLanded) hidden[name(card)] ??= ms;
      }
    }
    return {shouts, hidden};
  }

  // Clicks each target once it's there, and films from the moment that `outcome` appears.
  async function play(targets, outcome) {
    for (const target of targets) {
      await appearance(target);
      find(target).click();
    }
    await appearance(outcome);
    return film();
  }
"""

FLIP_B3 = ["#square-11", ".flip-offer button"]
LAY_E5 = [".slot:enabled", "body:has([data-forecast]) #square-24"]
UNDO = ".commands button:nth-child(2)"
BACK, FORWARD = ".steps :nth-child(2)", ".steps :nth-child(3)"
IS_FLIPPED = ".board:has(#square-11 .lock):has(#square-24 .vacancy)"
IS_AT_START = ".board:has(#square-11 .laid):not(:has(.lock))"


def play(targets, outcome):
    film = browser.evaluate(tab, f"play({json.dumps(targets)}, {json.dumps(outcome)})")
    assert film, f"clicking {targets} didn't lead to {outcome}"
    return film


def wait_for_a_new_page():
    for _ in range(300):
        if browser.evaluate(tab, "!window.isOld && !!document.querySelector('.board')"):
            return browser.evaluate(tab, "window.isOld = true")
        time.sleep(0.1)
    raise TimeoutError("the page never loaded")


def is_one_by_one(moments):
    return all(later - earlier >= 100 for earlier, later in zip(moments, moments[1:]))


def expect_the_cascade(film):
    shouts, hidden = film["shouts"], film["hidden"]
    assert sorted(shouts) == sorted(LIARS), f"these were seen to shout: {sorted(shouts)}"
    starts = [shouts[name][0] for name in LIARS]
    assert starts[0] <= AT_ONCE and is_one_by_one(starts), f"the shouts began at {starts}"
    lengths = [shouts[name][-1] - shouts[name][0] for name in LIARS]
    assert all(1000 <= length <= 2000 for length in lengths), f"the shouts lasted {lengths}"
    landings = [hidden[name] for name in CASCADE]
    assert is_one_by_one(landings), f"the verdicts landed at {landings}"


def expect_quiet(step, film):
    assert not film["shouts"], f"after {step}, these shouted: {sorted(film['shouts'])}"
    late = {name: ms for name, ms in film["hidden"].items() if ms > AT_ONCE}
    assert not late, f"after {step}, these verdicts were late: {late}"


with open_browser() as browser:
    tab = browser.open_tab(HELPERS)
    screen = {"width": 1280, "height": 800, "deviceScaleFactor": 1, "mobile": False}
    browser.call("Emulation.setDeviceMetricsOverride", tab, **screen)
    wait_for_a_new_page()
    expect_the_cascade(play(FLIP_B3, IS_FLIPPED))

    # The cascade is still playing as this begins.
    expect_quiet("Undo", play(LAY_E5 + [f"body:has(#square-24 .laid) {UNDO}"], IS_FLIPPED))

    browser.call("Page.reload", tab)
    wait_for_a_new_page()
    expect_quiet("a reload", play([], IS_FLIPPED))

    there_and_back = ["[role=tab]", "body:has(.welcome) [role=tab] + *"]
    expect_quiet("a change of mode", play(there_and_back, IS_FLIPPED))
    expect_quiet("a second Undo", play([UNDO], IS_AT_START))
    expect_the_cascade(play(FLIP_B3, IS_FLIPPED))

    # This cascade is still playing too.
    expect_quiet("Back", play([BACK], IS_AT_START))
    expect_quiet("Forward", play([FORWARD], IS_FLIPPED))

    for link, outcome in [(BEFORE_FLIP, ".history li:nth-child(15)"), (AFTER_FLIP, "#square-11 .lock")]:
        browser.evaluate(tab, f"location.hash = '{link}'")
        expect_quiet("opening a link", play([], outcome))

    # On a phone the Flip button is far below the board, which has to be back for the first shout.
    screen = {"width": 375, "height": 667, "deviceScaleFactor": 1, "mobile": True}
    browser.call("Emulation.setDeviceMetricsOverride", tab, **screen)
    play(["[role=tab] + *", "body:has(.brief) .commands > :last-child", FLIP_B3[0]], FLIP_B3[1])
    browser.evaluate(tab, "scrollTo(0, document.body.scrollHeight)")
    expect_the_cascade(play(FLIP_B3[1:], IS_FLIPPED))

    # A result grows into its place, and all of it has to be in sight once it has.
    browser.evaluate(tab, "scrollTo(0, document.body.scrollHeight)")
    play([".slot:enabled", "body:has([data-forecast]) #square-5"], ".headline.over")
    for part in [".headline", ".headline button", ".board"]:
        browser.evaluate(tab, "document.getAnimations().forEach(each => each.finish())")
        assert browser.evaluate(tab, f"isSeen(find('{part}'))"), f"{part} is out of sight"
