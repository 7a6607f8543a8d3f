#!/usr/bin/env python3
"""In a high-contrast theme, light or dark, the page still shows the game as it stands."""
import json
import sys

from chromium import differ, open_tab

SOUND = "[aria-label=Sound]"

# These earn three stars, two and one, and the other legs have none.
PROGRESS = {"anadyr": {"best": 70}, "st_lawrence": {"best": 150}, "bering": {"best": 181}}
EARNED = [3, 2, 1, 0, 0, 0, 0]

faults = []


def expect(what, found, wanted):
    if found != wanted:
        faults.append(f"{what} is {found}, and should be {wanted}.")


def check_theme(tab, scheme, background):
    # All that counts is where a picture stands out from the page, and not in what color.
    def shapes(selector):
        return [[differ(pixel, background) for pixel in picture] for picture in tab.pictures(selector)]

    # Each star is judged by a patch at its middle.
    def stars(selector):
        wholes = shapes(f"{selector} .stars svg")
        middles = tab.pictures(f"{selector} .stars svg", part=0.2)
        return [
            "blank" if not any(whole) else "solid" if all(differ(pixel, background) for pixel in middle) else "hollow"
            for whole, middle in zip(wholes, middles)
        ]

    def bar(part):
        [shape] = shapes(part)
        share = sum(shape) / len(shape)
        return "solid" if share > 0.9 else "striped" if share > 0.3 else "blank"

    tab.resize(800, 600)
    tab.set_media({"forced-colors": "active", "prefers-color-scheme": scheme, "prefers-reduced-motion": "reduce"})
    tab.visit("/")
    tab.type("seas")
    expect(f"The {scheme} bar", [bar(".kept"), bar(".needed")], ["solid", "striped"])
    tab.click(".crack")
    for word in ["lip", "oat", "reason"]:
        tab.spell(word)

    two_earned = ["solid", "solid", "hollow"]
    expect(f"The {scheme} card's row of stars", stars(".arrival"), two_earned)
    expect(f"The {scheme} legs' row of stars", stars("nav"), two_earned + ["hollow"] * 18)
    for state in ["on", "off"]:
        expect(f"Whether {scheme} Sound shows when it's {state}", any(shapes(f"{SOUND} svg")[0]), True)
        tab.click(SOUND)

    # A control that's chosen or pressed has its colors forced in another way, so each is tried both ways.
    for choice in [{"leg": leg} for leg in [*PROGRESS, "point_hope"]] + [{"ice": 9}]:
        tab.call("book => localStorage.setItem('logbook', book)", json.dumps({**choice, "entries": PROGRESS}))
        tab.visit("/")
        tab.click(SOUND)
        wanted = ["solid" if star < count else "hollow" for count in EARNED for star in range(3)]
        expect(f"With {choice}, the {scheme} legs' row of stars", stars("nav"), wanted)
        blanks = [i for i, shape in enumerate(shapes("button, input, svg, .bead, .bar")) if len(set(shape)) == 1]
        expect(f"With {choice}, the list of {scheme} parts that are blank", blanks, [])


for scheme, background in [("light", (255, 255, 255)), ("dark", (0, 0, 0))]:
    with open_tab() as tab:
        check_theme(tab, scheme, background)

sys.exit("\n".join(faults) or None)
