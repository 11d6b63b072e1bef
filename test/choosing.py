#!/usr/bin/env python3
"""Has the built program choose and preview on the largest shows, with as many gaps as can be."""
from band import FORMATIONS, MARCHERS, add_show, add_students, call, drill, run


def row(y, places):
    return {"from": {"x": -999, "y": y}, "to": {"x": 2 * len(places) - 1001, "y": y}, "places": places}


def most_gaps(marcher, newcomer):
    """One marcher and 1,999 gaps make 4 million possible moves into each formation."""
    def formation(number, counts):
        lines = [row(0, [marcher] + [None] * 999), row(3, [None] * 1000)]
        return {"name": f"Set {number}", "counts": counts, "lines": lines}

    addition = {"based_on": 1, "student": newcomer, "place": {"gap_near": marcher}, "preview": True}
    for counts in [10_000, 8]:
        formations = [formation(number, counts) for number in range(FORMATIONS)]
        show = add_show({"max_stride": 1, "marchers": [marcher], "formations": formations})
        chosen = call("POST", f"{show}/additions", addition)["chosen"]
        assert list(chosen.values()) == [{"gap_at": {"x": -997, "y": 0}}] * FORMATIONS

    # Nobody may move, and no gap is where an earlier one was, so every move is tried in vain.
    for number, each in enumerate(formations):
        gaps = [row(1 + number, [None] * 1000), row(-1 - number, [None] * 999)]
        each.update(counts=0, lines=[row(0, [marcher])] + gaps)
    show = add_show({"max_stride": 1, "marchers": [marcher], "formations": formations})
    refused = call("POST", f"{show}/additions", addition, 422)
    assert refused["problems"] == [{"formation": "Set 1", "fault": {"problem": "no_workable_choice"}}]


def full_band(band, newcomer):
    """One line holds the whole band, and another 1,000 gaps."""
    draft = drill(band, MARCHERS)
    for formation in draft["formations"]:
        formation["lines"].append(row(-990, [None] * 1000))
    show = add_show(draft)

    removal = {"based_on": 1, "student": band[1], "repair": "auto"}
    preview = call("POST", f"{show}/removals", removal | {"preview": True})
    assert list(preview["chosen"].values()) == ["respace"] * FORMATIONS
    assert len(preview["moved"]) > 900
    assert all(entry["formations"] == FORMATIONS for entry in preview["moved"])
    saved = call("POST", f"{show}/removals", removal)
    assert saved.items() <= preview.items() and call("GET", show)["drill"] == preview["drill"]

    addition = {"based_on": 2, "student": newcomer, "place": {"gap_near": band[-1]}, "preview": True}
    preview = call("POST", f"{show}/additions", addition)
    assert list(preview["chosen"].values()) == [{"gap_at": {"x": 999, "y": -990}}] * FORMATIONS
    assert preview["moved"] == [{"student": newcomer, "formations": FORMATIONS}]


def main():
    *band, newcomer = add_students(MARCHERS + 1)
    most_gaps(band[0], newcomer)
    full_band(band, newcomer)


run(main)
