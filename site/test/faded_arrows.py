#!/usr/bin/env python3
"""Checks which arrows fade as a card is pointed at or tabbed to, since a page test can't read a style."""
import sys

sys.dont_write_bytecode = True
import chromium
from studies import study, takes

CATS, MICE = "the cats eat fish", "the mice eat cheese"


def expect_faded(tab, when, expected):
    opacities = tab.run(
        """() => Object.fromEntries([...document.querySelectorAll(".arrow")]
            .map(it => [it.ariaLabel, Number(getComputedStyle(it).opacity)]))"""
    )
    if opacities != {arrow: 0.3 if arrow in expected else 1 for arrow in [CATS, MICE]}:
        sys.exit(f"With {when}, just {expected} should be faded, but the opacities are {opacities}.")


with chromium.open_tab() as tab:
    tab.resize(1440, 1400)
    tab.set_media({"prefers-reduced-motion": "reduce"})  # An arrow then fades at once.
    tab.open_study(study("dusk", [], links=takes("cats", "fish") + takes("mice", "cheese")))
    tab.point_at("[data-node=cats]")
    expect_faded(tab, "the pointer on the cats", [MICE])
    tab.point_at("[data-node=fish]")
    expect_faded(tab, "the pointer on the fish", [])
    tab.tab_to("[data-node=mice]")
    expect_faded(tab, "the pointer on the fish and the focus on the mice", [CATS])
