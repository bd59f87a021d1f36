#!/usr/bin/env python3
"""A link has to reach a real clipboard, or else be shown, and no address may break the page.

A page test can't have the browser refuse to copy, so this needs a real tab.
"""
import time

from browser import open_browser

# The lost game of site/src/helpers.tests, and the duel of a first visit.
LOST = "#duel-000000050002261c243c2a3b19601a3725401d411f0b491b2f202c2d114a833faaa5z"
FIRST = "#duel-00000005000259070264z"

DAMAGED = [LOST[:-1], LOST + ".", "#%", "#%ff%00", "#<b>", "#//example.com", "#" + "7" * 500_000]
NOTICE = ["That link couldn't be read. It may have been cut short."]

NOTE_ERRORS = """
  window.errors = [];
  for (const name of ["error", "unhandledrejection"]) addEventListener(name, () => errors.push(name));
  console.error = message => errors.push(String(message));
"""
SELECTED = "(field => field.value?.slice(field.selectionStart, field.selectionEnd))(document.activeElement)"


def wait_for(code, wanted):
    for _ in range(300):
        if browser.evaluate(tab, code) == wanted:
            return
        time.sleep(0.1)
    raise TimeoutError(f"{code} is {browser.evaluate(tab, code)}, and not {wanted}")


def texts(target):
    return f"[...document.querySelectorAll('{target}')].map(each => each.textContent)"


def press_enter_in(target):
    browser.evaluate(tab, f"document.querySelector('{target}').focus()")
    for kind in ["keyDown", "keyUp"]:
        key = {"key": "Enter", "text": "\r", "windowsVirtualKeyCode": 13}
        browser.call("Input.dispatchKeyEvent", tab, type=kind, **key)


def load(fragment, does_ask=False):
    browser.call("Page.navigate", tab, url="about:blank")
    wait_for("location.href", "about:blank")
    paste(fragment, does_ask)


def paste(fragment, does_ask=False):
    """This changes only the address of a page that's already open."""
    browser.call("Page.navigate", tab, url=browser.address + fragment)
    if does_ask:
        wait_for(texts("dialog .danger"), ["Replace it and open"])
        press_enter_in("dialog .danger")
    wait_for("location.href", browser.address)


def expect_to_copy(link):
    permissions = ["clipboardReadWrite", "clipboardSanitizedWrite"]
    browser.call("Browser.grantPermissions", permissions=permissions)
    press_enter_in(".share button")
    wait_for(texts(".share b"), ["Link copied."])
    wait_for("realClipboard.readText()", link)


def expect_to_copy_by_hand(link):
    press_enter_in(".share button")
    wait_for(SELECTED, link)
    assert browser.evaluate(tab, texts(".share b")) == [], "it says that the link was copied"
    press_enter_in("dialog button")
    wait_for("document.activeElement.textContent", "Copy link")


with open_browser() as browser:
    tab = browser.open_tab(NOTE_ERRORS)
    browser.call("Emulation.setFocusEmulationEnabled", tab, enabled=True)
    screen = {"width": 390, "height": 800, "deviceScaleFactor": 1, "mobile": True}
    browser.call("Emulation.setDeviceMetricsOverride", tab, **screen)

    for go_to in [load, paste]:
        for fragment in DAMAGED:
            go_to(fragment)
            wait_for(texts(".notice p"), NOTICE)
            assert browser.evaluate(tab, "[errors, localStorage.length]") == [[], 0], fragment[:40]
            press_enter_in(".notice button")
            wait_for(texts(".notice p"), [])

    # The second time round, the lost game is the saved duel.
    for go_to, does_ask in [(load, False), (paste, True)]:
        go_to(FIRST, does_ask)
        wait_for(texts(".headline strong"), ["Your turn."])
        go_to(LOST)
        wait_for(texts(".headline strong"), ["The Skeptic wins, 8 to 4."])

    browser.evaluate(tab, "window.realClipboard = navigator.clipboard")
    expect_to_copy(browser.address + LOST)
    browser.call("Browser.grantPermissions", permissions=[])
    expect_to_copy_by_hand(browser.address + LOST)

    # A site without https has only the older way to copy, which can be refused too.
    browser.evaluate(tab, "delete Navigator.prototype.clipboard")
    press_enter_in(".steps button")
    expect_to_copy(browser.address + FIRST)
    browser.evaluate(tab, "document.execCommand = () => false")
    expect_to_copy_by_hand(browser.address + FIRST)
    assert browser.evaluate(tab, "errors") == []
