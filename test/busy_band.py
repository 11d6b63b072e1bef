#!/usr/bin/env python3
"""Replaces the largest drill while others make a small write each second. All have to be saved."""
import itertools
from concurrent.futures import ThreadPoolExecutor, wait

from band import MARCHERS, add_show, add_students, call, drill, one_line, run, timed, widest_drill


def replace_among_writes(large, times):
    band = large["marchers"]
    show, small_show = add_show(large), add_show(one_line(band[:96], 1))
    revisions, small_revisions, students = itertools.count(1), itertools.count(1), itertools.cycle(band)

    def replace():
        for based_on in itertools.islice(revisions, times):
            for formation in large["formations"]:
                formation["counts"] = 100 + based_on
            call("PUT", f"{show}/drill", {"based_on": based_on, "drill": large})

    def edit_small_show():
        based_on = next(small_revisions)
        body = {"based_on": based_on, "drill": one_line(band[:96], based_on + 1)}
        return timed("PUT", f"{small_show}/drill", body)

    def issue_token():
        return timed("POST", f"/accounts/{next(students)}/token", status=201)

    def record():
        return timed("PUT", f"{show}/sheets/{next(students)}/seen", {"revision": 1}, 204)

    # An edit waits for the one that it's based on. The other writes don't wait for each other.
    for write, at_once in [(edit_small_show, 1), (issue_token, 60), (record, 60)]:
        with ThreadPoolExecutor(1) as arranger, ThreadPoolExecutor(at_once) as others:
            replacing, writes = arranger.submit(replace), []
            while not wait([replacing], timeout=1).done:
                writes.append(others.submit(write))
        replacing.result()
        times_taken = [each.result() for each in writes]
        print(f"{write.__name__}: {len(writes)} times, in at most {max(times_taken, default=0):.2f} s")


def main():
    band = add_students(MARCHERS)
    replace_among_writes(drill(band, 50), times=3)
    replace_among_writes(widest_drill(band), times=1)


run(main)
