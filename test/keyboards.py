#!/usr/bin/env -S python3 -B
"""The riding keys work on any keyboard. A key has what it types, and its place on a US keyboard."""
from chromium import open_page


def held(page):
    return page.texts(".hold[aria-pressed=true]")


with open_page() as page:
    page.start_riding()
    for key, place, control in [
        ("w", "KeyZ", "Pedal"),
        ("z", "KeyW", "Pedal"),
        ("ArrowUp", "Numpad8", "Pedal"),
        ("s", "Semicolon", "Brake"),
        ("ArrowDown", "Numpad2", "Brake"),
    ]:
        page.key(True, key, place)
        assert held(page) == [control], (key, place, held(page))
        page.key(False, key, place)
        assert held(page) == [], (key, place, held(page))

    # The French W is let go after Shift has gone down.
    page.key(True, "w", "KeyZ")
    page.key(True, "Shift", "ShiftLeft", modifiers=8)
    assert held(page) == ["Pedal"], held(page)
    page.key(False, "W", "KeyZ", modifiers=8)
    assert held(page) == [], held(page)
