#!/usr/bin/env -S python3 -B
"""A press counts for as long as it was held, however the frames fall and however late it's heard."""
import random

from chromium import open_page

CONTROLS = {
    "W": lambda page, is_down: page.key(is_down, "w", "KeyW"),
    "S": lambda page, is_down: page.key(is_down, "s", "KeyS"),
    "Pedal": lambda page, is_down: page.mouse(is_down, ".hold.pedaling"),
    "Brake": lambda page, is_down: page.mouse(is_down, ".hold.braking"),
    "The picture": lambda page, is_down: page.mouse(is_down, ".riding"),
    "Escape": lambda page, is_down: page.key(is_down, "Escape", "Escape", windowsVirtualKeyCode=27),
}


def frames_at(per_second, until):
    return [frame * 1_000 / per_second for frame in range(1, until * per_second // 1_000 + 1)]


def ride(page, frames, events):
    """Each event is when it's heard, when it happened, the control, and whether that went down."""
    page.start_riding()
    for heard, happened, control, is_down in events:
        page.paint([frame for frame in frames if frame < heard])
        frames = [frame for frame in frames if frame >= heard]
        page.set_clock(heard, happened)
        CONTROLS[control](page, is_down)

    page.paint(frames)


def speed(page):
    return page.texts(".speedometer b")[0]


def a_press_between_two_frames_counts(page):
    for control, expected in [("W", "23.5"), ("Pedal", "23.5"), ("S", "22.3"), ("Brake", "22.3")]:
        for pressed, released in [(100, 300), (600, 600), (100, 600)]:
            events = [(pressed, 100, control, True), (released, 300, control, False)]
            ride(page, frames_at(2, 2_000), events)
            assert speed(page) == expected, (events, speed(page))


def a_rhythm_scores_the_same_at_any_frame_rate(page):
    events = [
        (time, time, "W", is_down)
        for start in range(0, 140_000, 400)
        for time, is_down in [(start, True), (start + 160, False)]
    ]

    figures = []
    for per_second in [60, 10, 2]:
        ride(page, frames_at(per_second, 140_000), events)
        assert page.texts("h1") == ["None of the scenery fooled you."], (per_second, page.texts("h1"))
        figures.append(page.texts(".stats dd")[:3])
        assert 0.6 <= float(figures[-1][0].removesuffix(" km/h")) <= 0.9, (per_second, figures)

    assert figures[0] == figures[1] == figures[2], figures


def true_speed(presses, until):
    """A second of pedaling adds 1.5 km/h, of coasting takes 1, and of braking takes 4.5."""
    speed = 25
    for time in range(until):
        held = {control for control, start, end in presses if start <= time < end}
        speed += (-4.5 if "S" in held else 1.5 if held else -1) / 1_000

    return speed


def any_presses_give_their_true_speed(page, draw):
    presses = []
    for control in ["W", "S", "Pedal"]:
        times = sorted(draw.sample(range(-500, 4_000), 2 * draw.randrange(6)))
        presses += [(control, start, end) for start, end in zip(times[::2], times[1::2])]

    changes = [(start, control, True) for control, start, _ in presses]
    changes += [(end, control, False) for control, _, end in presses]
    speeds = set()
    for longest_gap, longest_delay in [(20, 0), (500, 0), (100, 900), (1_500, 900)]:
        frames, events, heard = [0], [], 0
        while frames[-1] < 5_000:
            frames.append(min(frames[-1] + draw.uniform(5, longest_gap), 5_000))
        for happened, control, is_down in sorted(changes):
            heard = max(heard, happened + draw.uniform(0, longest_delay))
            events.append((heard, happened, control, is_down))

        ride(page, frames, events)
        speeds.add(float(speed(page)))

    # Half a tick each of pedaling and braking is 0.06 km/h, and the speedometer rounds by 0.05.
    expected = true_speed(presses, 5_000)
    assert len(speeds) == 1 and abs(min(speeds) - expected) <= 0.11, (presses, speeds, expected)


def a_pause_between_two_frames_lets_go_and_takes_no_time(page):
    events = [(100, "W", True), (300, "Escape", True), (350, "Escape", False)]
    events += [(1_300, "Escape", True), (1_320, "S", True), (1_480, "S", False)]
    ride(page, frames_at(2, 3_000), [(time, time, *rest) for time, *rest in events])
    assert speed(page) == "22.9", speed(page)


def a_late_key_counts_wherever_the_focus_has_been(page):
    press = [(1_600, 1_100, "W", True), (1_600, 1_300, "W", False)]
    ride(page, frames_at(2, 2_000), [(0, 0, "The picture", it) for it in [True, False]] + press)
    assert speed(page) == "23.5", speed(page)

    page.run("document.activeElement.blur()")
    page.paint([2_500, 3_000])
    for happened, is_down in [(2_600, True), (2_800, False)]:
        page.set_clock(3_100, happened)
        CONTROLS["W"](page, is_down)
    page.paint([3_500])
    assert speed(page) == "22.5", speed(page)


def a_frozen_page_does_not_ride_on(page):
    ride(page, [500, 60_000, 60_500], [])
    assert speed(page) == "23.5", speed(page)


with open_page() as page:
    for seed in range(12):
        any_presses_give_their_true_speed(page, random.Random(seed))
    a_pause_between_two_frames_lets_go_and_takes_no_time(page)
    a_late_key_counts_wherever_the_focus_has_been(page)
    a_frozen_page_does_not_ride_on(page)
    a_press_between_two_frames_counts(page)
    a_rhythm_scores_the_same_at_any_frame_rate(page)
