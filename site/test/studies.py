"""Saved studies for the scripts to open, as the page keeps them in JSON."""

EVERYONE = ["sweeper", "cats", "pigeons", "mice", "ants"]


def night(*doors, piles=(6, 6, 6, 6)):
    return {"cages": [{"open_to": it, "piles": piles} for it in doors]}


def takes(visitor, *foods):
    return [{"takes": [visitor, food]} for food in foods]


FIRST_NIGHT = night(EVERYONE, ["sweeper", "pigeons", "mice", "ants"], ["mice"])
FIRST_SQUARE = {"place": "village", "number": 216}
TRUE_WEB = [
    *takes("sweeper", "fish", "apple"),
    *takes("cats", "fish"),
    *takes("pigeons", "bread", "cheese"),
    *takes("mice", "cheese"),
    *takes("ants", "bread", "apple"),
    {"scares": ["cats", "mice"]},
    {"scares": ["mice", "ants"]},
]


def study(phase, nights=(FIRST_NIGHT,), links=(), square=FIRST_SQUARE, **rest):
    return {"square": square, "phase": phase, "plan": FIRST_NIGHT, "nights": nights, "sketch": {"links": links}, **rest}
