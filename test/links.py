#!/usr/bin/env python3
"""A link has to reach a real clipboard, or else be shown, and no address may break the page.

A page test can't have the browser refuse to copy, so this needs a real tab.
"""
from browser import button, open_browser
from games import FIRST_DUEL, LOST_GAME

DAMAGED = [
    LOST_GAME[:-1], LOST_GAME + ".", "#%", "#%ff%00", "#<b>", "#//example.com", "#" + "7" * 500_000,
]
NOTICE = ["That link couldn't be read. It may have been cut short."]

NOTE_ERRORS = """
  window.errors = [];
  for (const name of ["error", "unhandledrejection"]) addEventListener(name, () => errors.push(name));
  console.error = message => errors.push(String(message));
"""
SELECTED = "(field => field.value?.slice(field.selectionStart, field.selectionEnd))(document.activeElement)"


def load(fragment, does_ask=False):
    tab.call("Page.navigate", url="about:blank")
    tab.wait_for_value("location.href", "about:blank")
    paste(fragment, does_ask)


def paste(fragment, does_ask=False):
    tab.visit(fragment)
    if does_ask:
        tab.press_enter_in(button("Replace it and open", within="dialog"))
    tab.wait_for_value("location.href", browser.address)


def expect_to_copy(link):
    permissions = ["clipboardReadWrite", "clipboardSanitizedWrite"]
    browser.call("Browser.grantPermissions", permissions=permissions)
    tab.press_enter_in(button("Copy link"))
    tab.wait_for_texts(".share b", ["Link copied."])
    tab.wait_for_value("realClipboard.readText()", link)


def expect_to_copy_by_hand(link):
    tab.press_enter_in(button("Copy link"))
    tab.wait_for_value(SELECTED, link)
    assert tab.texts(".share b") == [], "it says that the link was copied"
    tab.press_enter_in(button("Done"))
    tab.wait_for_value("document.activeElement.textContent", "Copy link")


with open_browser() as browser:
    tab = browser.open_tab(NOTE_ERRORS)
    tab.call("Emulation.setFocusEmulationEnabled", enabled=True)
    tab.set_screen(390, 800)

    for go_to in [load, paste]:
        for fragment in DAMAGED:
            go_to(fragment)
            tab.wait_for_texts(".notice p", NOTICE)
            assert tab.evaluate("[errors, localStorage.length]") == [[], 0], fragment[:40]
            tab.press_enter_in(button("Close the notice about the link"))
            tab.wait_for_texts(".notice p", [])

    # The second time round, the lost game is the saved duel.
    for go_to, does_ask in [(load, False), (paste, True)]:
        go_to(FIRST_DUEL, does_ask)
        tab.wait_for_texts(".headline strong", ["Your turn."])
        go_to(LOST_GAME)
        tab.wait_for_texts(".headline strong", ["The Skeptic wins, 8 to 4."])

    tab.evaluate("window.realClipboard = navigator.clipboard")
    expect_to_copy(browser.address + LOST_GAME)
    browser.call("Browser.grantPermissions", permissions=[])
    expect_to_copy_by_hand(browser.address + LOST_GAME)

    # A site without https has only the older way to copy, which can be refused too.
    tab.evaluate("delete Navigator.prototype.clipboard")
    tab.press_enter_in(button("Start"))
    expect_to_copy(browser.address + FIRST_DUEL)
    tab.evaluate("document.execCommand = () => false")
    expect_to_copy_by_hand(browser.address + FIRST_DUEL)
    assert tab.evaluate("errors") == []
