#!/usr/bin/env python3
"""The whole picture comes back by itself after the browser's graphics restart."""
import time

from chromium import becomes_true, differ, open_tab

# Only an accelerated canvas is lost, and headless Chromium has none by default.
ACCELERATED = [
    "--enable-gpu", "--use-gl=angle", "--use-angle=swiftshader", "--enable-unsafe-swiftshader",
    "--ignore-gpu-blocklist", "--enable-gpu-rasterization", "--disable-gpu-process-crash-limit",
]


def restart_graphics(tab):
    tab.call("""() => {
        const canvas = document.querySelector('canvas')
        delete canvas.dataset.restored
        canvas.oncontextrestored = () => { canvas.dataset.restored = true }
    }""")
    tab.send("Browser.crashGpuProcess")
    tab.wait_for("canvas[data-restored]")


def expect_picture(tab, expected, but_for, when):
    def percent_changed():
        return 100 * sum(map(differ, tab.picture("canvas"), expected)) / len(expected)

    is_back = becomes_true(lambda: percent_changed() <= but_for)
    assert is_back, f"{percent_changed():.1f}% of the picture is wrong {when}."


# While the picture moves, the whales, the sea's glints and the preview's dots change a little of it.
for motion, percent_moving in [("no-preference", 1), ("reduce", 0)]:
    with open_tab(*ACCELERATED) as tab:
        tab.resize(640, 360)
        tab.set_media({"prefers-reduced-motion": motion})
        tab.visit("/?ice=9")
        tab.spell("piano")
        tab.type("tea")
        time.sleep(10)  # PIANO's slab drifts off, and the whales swim to its pool.
        before = tab.picture("canvas")
        restart_graphics(tab)
        expect_picture(tab, before, percent_moving, f"after a restart, with motion set to {motion}")
