#!/usr/bin/env python3
"""Previews each kind of change to the drill that takes the most bytes and memory."""
from band import FORMATIONS, MARCHERS, add_show, add_students, call, run, widest_drill


def main():
    *band, reserve = add_students(MARCHERS + 1)
    widest = widest_drill(band)
    add_show(widest)
    call("PUT", f"/shows/1/reserves/{reserve}", status=204)

    preview = call("POST", "/shows/1/substitutions", {
        "based_on": 1, "preview": True, "student": band[0], "reserve": reserve,
    })
    assert preview["moved"] == [{"student": reserve, "formations": FORMATIONS}]

    # Everyone gets a new spot, and so a new sheet.
    turned = widest_drill(band[::-1])
    preview = call("PUT", "/shows/1/drill", {"based_on": 1, "preview": True, "drill": turned})
    assert preview["drill"] == turned
    assert preview["moved"] == [{"student": student, "formations": FORMATIONS} for student in band]

    saved = call("POST", "/shows/1/removals", {"based_on": 1, "student": band[0], "repair": "auto"})
    assert list(saved["chosen"].values()) == ["leave_gap"] * FORMATIONS
    preview = call("POST", "/shows/1/additions", {
        "based_on": 2, "preview": True, "student": reserve, "place": {"gap_near": band[-1]},
    })
    assert list(preview["chosen"].values()) == [{"gap_at": {"x": -1000, "y": -750}}] * FORMATIONS


run(main)
