#!/usr/bin/env -S python3 -B
"""A press counts for as long as it was held, however the frames fall and however late it's heard."""
from chromium import open_page

CONTROLS = {
    "W": lambda page, is_down: page.key(is_down, "w", "KeyW"),
    "S": lambda page, is_down: page.key(is_down, "s", "KeyS"),
    "Pedal": lambda page, is_down: page.mouse(is_down, ".hold.pedaling"),
    "Brake": lambda page, is_down: page.mouse(is_down, ".hold.braking"),
}


def frames_at(per_second, until):
    return [frame * 1_000 / per_second for frame in range(1, until * per_second // 1_000 + 1)]


def ride(page, frames, events):
    """Each event is when it's heard, when it happened, the control, and whether that went down."""
    page.start_riding()
    for heard, happened, control, is_down in events:
        page.paint([frame for frame in frames if frame < heard])
        frames = [frame for frame in frames if frame >= heard]
        page.set_clock(heard, happened)
        CONTROLS[control](page, is_down)

    page.paint(frames)


def speed(page):
    return page.texts(".speedometer b")[0]


def a_press_between_two_frames_counts(page):
    for control, expected in [("W", "23.5"), ("Pedal", "23.5"), ("S", "22.3"), ("Brake", "22.3")]:
        for pressed, released in [(100, 300), (600, 600), (100, 600)]:
            events = [(pressed, 100, control, True), (released, 300, control, False)]
            ride(page, frames_at(2, 2_000), events)
            assert speed(page) == expected, (events, speed(page))


def a_rhythm_scores_the_same_at_any_frame_rate(page):
    events = [
        (time, time, "W", is_down)
        for start in range(0, 140_000, 400)
        for time, is_down in [(start, True), (start + 160, False)]
    ]

    figures = []
    for per_second in [60, 10, 2]:
        ride(page, frames_at(per_second, 140_000), events)
        assert page.texts("h1") == ["None of the scenery fooled you."], (per_second, page.texts("h1"))
        figures.append(page.texts(".stats dd")[:3])
        assert 0.6 <= float(figures[-1][0].removesuffix(" km/h")) <= 0.9, (per_second, figures)

    assert figures[0] == figures[1] == figures[2], figures


with open_page() as page:
    a_press_between_two_frames_counts(page)
    a_rhythm_scores_the_same_at_any_frame_rate(page)
