#!/usr/bin/env python3
"""Times "Hint" and "Suggest cages" on the built site in Chromium, since a page test's clock is simulated."""
import sys

sys.dont_write_bytecode = True
import chromium
from studies import FIRST_NIGHT, night, study

LIMIT_MS = 1000
SQUARE = {"place": "town", "number": 923}
ALONE = [night(["sweeper"], ["cats"], ["pigeons"]), night(["mice"], ["ants"], [])]
SHUT = night([], [], [])
CRUMBS = night(["sweeper", "mice"], ["cats", "ants"], ["pigeons", "ants"], piles=(1, 0, 1, 1))

ANSWERS = {"Hint": ".answer p", "Suggest cages": ".suggestion p"}
CASES = [
    ("712,900 webs", "Hint", [FIRST_NIGHT]),
    ("712,900 webs", "Suggest cages", [FIRST_NIGHT]),
    ("an empty notebook", "Suggest cages", []),
    ("12 cages that show nothing", "Suggest cages", [SHUT] * 4),
    ("15 cages that settle every diet and no scare", "Hint", (ALONE * 3)[:5]),
    ("15 cages that settle little", "Hint", [SHUT, CRUMBS, CRUMBS, CRUMBS, FIRST_NIGHT]),
]

TIME_ANSWER = """async (label, answer) => {
    const button = [...document.querySelectorAll("button")].find(it => it.textContent.trim() == label);
    const said = () => document.querySelector(answer)?.textContent.trim();
    const start = performance.now();
    button.click();
    while (!said()) {
        if (performance.now() - start > 30000) throw new Error(`"${label}" didn't answer.`);
        await new Promise(resolve => setTimeout(resolve, 2));
    }
    return [performance.now() - start, said()];
}"""


def time_answer(tab, button, nights):
    """Times a freshly loaded page. Other tests share the machine, so a slow answer gets two more tries."""
    for _ in range(3):
        tab.open_study(study("dawn" if len(nights) == 5 else "dusk", nights, square=SQUARE))
        ms, said = tab.run(TIME_ANSWER, button, ANSWERS[button])
        if ms < LIMIT_MS:
            break
    return ms, said


slowest = 0
with chromium.open_tab() as tab:
    for name, button, nights in CASES:
        ms, said = time_answer(tab, button, nights)
        print(f"{ms:5.0f} ms  {button}, with {name}: {said}")
        slowest = max(slowest, ms)

sys.exit(slowest >= LIMIT_MS)
