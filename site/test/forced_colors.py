#!/usr/bin/env python3
"""Reads pictures of the built site with forced colors, which a page test can't turn on."""
import sys

sys.dont_write_bytecode = True
import chromium
from studies import FIRST_NIGHT, TRUE_WEB, study

HINT = ".ask button"


def amount(picture):
    return sum(map(sum, picture))


def check_stars(tab):
    reports = [
        study("presented"),
        study("presented", [FIRST_NIGHT] * 5, links=TRUE_WEB),
        study("presented", links=TRUE_WEB, is_helped=True),
        study("presented", links=TRUE_WEB),
    ]
    for earned, report in enumerate(reports):
        tab.open_study(report)
        stars = tab.ink(".web-panel .stars span")
        are_solid = [star[len(star) // 2][len(star[0]) // 2] for star in stars]
        if are_solid != [at < earned for at in range(3)]:
            yield f"{sum(are_solid)} stars are solid where {earned} were earned"
        if not all(map(amount, stars)):
            yield "a star doesn't show"


def check_hint(tab):
    tab.open_study(study("dawn"))
    tab.click(HINT)
    [named] = tab.ink(".box[aria-label^='the mice take cheese:']")
    alike = [it for it in tab.ink(".box") if amount(it) > amount(named) / 1.5]
    if len(alike) != 1:
        yield f"{len(alike) - 1} boxes look like the one that the hint names"


# Each state that a control shows: its name, the study, the control, and the presses that lead to it.
# The control has to look different after the last press.
BOX = ".box[aria-label^='the mice take bread:']"
TRUE_BOX = ".box[aria-label^='the mice take cheese:']"
STATES = [
    ("a shut door", study("dusk"), ".doors button", [".doors button"]),
    ("a drawn box", study("dawn"), BOX, [BOX]),
    ("a crossed box", study("dawn"), BOX, [BOX, BOX]),
    ("a named blank box", study("dawn"), TRUE_BOX, [HINT]),
    ("a named drawn box", study("dawn"), BOX, [BOX, HINT]),
    ("a named crossed box", study("dawn"), TRUE_BOX, [TRUE_BOX, TRUE_BOX, HINT]),
    ("a chosen card", study("dawn"), "[data-node=cats]", ["[data-node=cats]"]),
    ("a card that can be linked", study("dawn"), "[data-node=fish]", ["[data-node=cats]"]),
    ("the replay's night", study("presented", [FIRST_NIGHT] * 2), "[aria-label='Replay night 2']", ["[aria-label='Replay night 2']"]),
    ("the replay's version", study("presented"), "[aria-label='Whose version']", ["[aria-label='Whose version'] :last-child"]),
]


def check_states(tab):
    for name, start, control, presses in STATES:
        tab.open_study(start)
        for press in presses:
            before = tab.ink(control)[0]
            tab.click(press)
        after = tab.ink(control)[0]
        if sum(old != new for rows in zip(before, after) for old, new in zip(*rows)) < 15:
            yield f"nothing marks {name}"


faults = []
with chromium.open_tab() as tab:
    tab.resize(1440, 1400)
    for scheme in ["light", "dark"]:
        tab.set_media({"forced-colors": "active", "prefers-color-scheme": scheme, "prefers-reduced-motion": "reduce"})
        for check in [check_stars, check_hint, check_states]:
            faults += [f"In a {scheme} theme, {fault}." for fault in check(tab)]

sys.exit("\n".join(faults) or 0)
