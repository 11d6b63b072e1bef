#!/usr/bin/env python3
"""Times the changes to a show that's stored after another has had 400 revisions."""
from statistics import median

from band import MARCHERS, add_show, add_students, one_line, run, sql, timed


def season(band):
    """Everyone gets a new sheet each time. Returns how long a change usually took."""
    show = add_show(one_line(band, 1))
    removal = {"based_on": 400, "student": band[1], "repair": "leave_gap"}
    changes = [
        ("PUT", f"{show}/drill", {"based_on": number, "drill": one_line(band, number + 1)})
        for number in range(1, 400)
    ] + [("POST", f"{show}/removals", body) for body in [removal | {"preview": True}, removal]]

    times = []
    for change in changes:
        times.append(timed(*change))
        # This leaves room for a busy machine.
        assert times[-1] < 10, f"change {len(times)} to {show} took {times[-1]:.0f} s"
    print(f"{show}: usually {median(times):.2f} s, and at most {max(times):.2f} s")
    return median(times)


def main():
    band = add_students(MARCHERS)
    first = season(band)

    # Postgres would do this within a minute, and not again until the table had grown by a tenth.
    sql("analyze sheet; alter table sheet set (autovacuum_enabled = false)")
    assert season(band) < max(3 * first, 0.5)


run(main)
