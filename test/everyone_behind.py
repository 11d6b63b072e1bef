#!/usr/bin/env python3
"""Lists who is behind in the show whose sheets take longest to read and compare."""
import time
from concurrent.futures import ThreadPoolExecutor

from band import FORMATIONS, MARCHERS, add_show, add_students, call, drill, run, wide_name


def named_from(first, band):
    """The names are as long as can be, and differ only at the end."""
    named = drill(band, MARCHERS)
    for number, formation in enumerate(named["formations"]):
        formation["name"] = wide_name(first + number)
    return named


def everyone(band, since, formations):
    return [
        {"student": student, "name": f"Student {n}", "since": since, "formations": formations}
        for n, student in enumerate(band)
    ]


def main():
    band = add_students(MARCHERS)
    add_show(named_from(0, band))
    assert call("GET", "/shows/1/behind") == {"revision": 1, "behind": everyone(band, 0, FORMATIONS)}

    for student in band:
        call("PUT", f"/shows/1/sheets/{student}/seen", {"revision": 1}, 204, quiet=True)

    # Every formation is renamed, so each is looked for through the whole of the other sheet.
    call("PUT", "/shows/1/drill", {"based_on": 1, "drill": named_from(FORMATIONS, band)})
    expected = {"revision": 2, "behind": everyone(band, 1, 2 * FORMATIONS)}
    started = time.monotonic()
    assert call("GET", "/shows/1/behind") == expected
    assert time.monotonic() - started < 30  # This leaves room for a busy machine.

    with ThreadPoolExecutor(4) as staff:
        assert list(staff.map(lambda _: call("GET", "/shows/1/behind"), range(4))) == [expected] * 4


run(main)
