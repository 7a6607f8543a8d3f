#!/usr/bin/env python3
"""The whole picture comes back by itself after the browser's graphics restart."""
import time

from chromium import becomes_true, differ, open_tab

# Only an accelerated canvas is lost, and headless Chromium has none by default.
ACCELERATED = [
    "--enable-gpu", "--use-gl=angle", "--use-angle=swiftshader", "--enable-unsafe-swiftshader",
    "--ignore-gpu-blocklist", "--enable-gpu-rasterization", "--disable-gpu-process-crash-limit",
]


def restart_graphics(tab, meanwhile=lambda: None):
    tab.call("""() => {
        const canvas = document.querySelector('canvas')
        delete canvas.dataset.restored
        canvas.oncontextrestored = () => { canvas.dataset.restored = true }
    }""")
    tab.send("Browser.crashGpuProcess")
    meanwhile()
    tab.wait_for("canvas[data-restored]")


def expect_picture(tab, expected, but_for, when):
    # Chromium doesn't always smooth an edge the same way, so a pixel that differs alone doesn't count.
    def percent_changed():
        changed = list(map(differ, tab.picture("canvas"), expected))
        return 100 * sum(left and right for left, right in zip(changed, changed[1:])) / len(expected)

    is_back = becomes_true(lambda: percent_changed() <= but_for)
    assert is_back, f"{percent_changed():.3g}% of the picture is wrong {when}."


with open_tab(*ACCELERATED) as tab:
    tab.resize(640, 360)
    tab.visit("/?ice=9")
    tab.spell("piano")
    tab.type("tea")
    time.sleep(10)  # PIANO's slab drifts off, and the whales swim to its pool.

    # While the picture moves, the whales, the sea's glints and the preview's dots change a little of it.
    for motion, percent_moving in [("no-preference", 1), ("reduce", 0)]:
        tab.set_media({"prefers-reduced-motion": motion})
        before = tab.picture("canvas")
        restart_graphics(tab)
        expect_picture(tab, before, percent_moving, f"after a restart, with motion set to {motion}")

    # However often it happens, and whatever is going on, the picture ends up as it would have without it.
    for _ in "tea":
        tab.click("[aria-label='Erase a letter']")
    expected = tab.picture("canvas")

    tab.click(".tools button:nth-child(2)")  # Undo
    restart_graphics(tab, meanwhile=lambda: tab.spell("piano"))
    expect_picture(tab, expected, 0, "after a word was cracked during a restart")

    tab.resize(360, 640)
    restart_graphics(tab, meanwhile=lambda: tab.resize(640, 360))
    expect_picture(tab, expected, 0, "after the phone was turned during a restart")

    def come_back():
        time.sleep(3)
        tab.send("Page.bringToFront")

    tab.send("Target.createTarget", url="about:blank")
    assert becomes_true(lambda: tab.call("() => document.hidden"))
    restart_graphics(tab, meanwhile=come_back)
    expect_picture(tab, expected, 0, "after a restart while the tab was hidden")
