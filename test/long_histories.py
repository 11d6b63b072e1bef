#!/usr/bin/env python3
"""No request about a show takes the database much more work than it did for the first show,
whatever came before, and though Postgres's statistics are from before the show was stored.

Work is counted in pages read, which a busy machine doesn't change."""
import time
from functools import partial

from band import add_show, add_students, call, one_line, serving, sql

ask = partial(call, quiet=True)

RESERVES = 100

# The marchers, the revisions of each earlier show, and how many reserves the first one kept.
PASTS = [(8, [5000], RESERVES), (96, [1000], 1), (96, [100] * 10, 0), (1000, [150], 1)]


def pages_so_far():
    """A connection's counts are only complete once it has closed."""
    while not (pages := sql("""
        select (
          select sum(heap_blks_read + heap_blks_hit + coalesce(idx_blks_read + idx_blks_hit, 0)
            + coalesce(toast_blks_read + toast_blks_hit, 0)) from pg_statio_user_tables)
        where not exists (
          select from pg_stat_activity where datname = current_database()
          and backend_type = 'client backend' and pid <> pg_backend_pid())""")):
        time.sleep(0.02)
    return int(pages)


def add_old_show(band, revisions):
    """Everyone gets a sheet in each revision. All but the first are copies, to save time."""
    with serving():
        show = int(add_show(one_line(band, 1), quiet=True).removeprefix("/shows/"))
    sql(f"""
        begin;
        update show set revision = {revisions} where id = {show};
        insert into revision (show_id, number, kind, made_by, drill)
          select show_id, later, kind, made_by, drill
          from revision, generate_series(2, {revisions}) later where show_id = {show};
        insert into sheet select show_id, student_id, later, positions
          from sheet, generate_series(2, {revisions}) later where show_id = {show}
          order by later, student_id;
        commit""")
    return show


def season(band, reserves, token, revisions):
    """Stores a show, and returns the pages that each request about it takes."""
    number = add_old_show(band, revisions)
    sql(f"insert into reserve select {number}, unnest(array{reserves[1:]})")

    show = f"/shows/{number}"
    sheet = f"{show}/sheets/{band[0]}"
    as_student = partial(ask, token=token)

    def change(method, route, after, **body):
        return partial(ask, method, f"{show}/{route}", {"based_on": revisions + after} | body)

    requests = {
        "adding a reserve": partial(ask, "PUT", f"{show}/reserves/{reserves[0]}", status=204),
        "a new drill": change("PUT", "drill", 0, drill=one_line(band, 2)),
        "a preview": change("POST", "removals", 1, student=band[1], repair="auto", preview=True),
        "a removal": change("POST", "removals", 1, student=band[1], repair="leave_gap"),
        "an addition": change("POST", "additions", 2, student=band[1], place="only_gap"),
        "a substitution": change("POST", "substitutions", 3, student=band[1], reserve=reserves[0]),
        "dropping a reserve": partial(ask, "DELETE", f"{show}/reserves/{reserves[1]}", status=204),
        "the drill": partial(ask, "GET", show),
        "who is behind": partial(ask, "GET", f"{show}/behind"),
        "a sheet": partial(ask, "GET", sheet),
        "a student's shows": partial(as_student, "GET", "/shows"),
        "a student's printed sheet": partial(as_student, "GET", f"{sheet}/text"),
        "a student's list": partial(as_student, "GET", f"{show}/behind"),
        "a student's record": partial(as_student, "PUT", f"{sheet}/seen", {"revision": 1}, 204),
    }

    pages, before = {}, pages_so_far()
    for name, request in requests.items():
        with serving():
            request()
        after = pages_so_far()
        pages[name], before = after - before, after
    return pages


def compare(marchers, earlier, kept, plans):
    sql(rf"""
        drop schema public cascade; create schema public;
        select format('alter database %I set plan_cache_mode = force_{plans}_plan', current_database())
        \gexec""")
    with serving():
        sql(r"""
            select format('alter table %I set (autovacuum_enabled = false)', relname)
            from pg_stat_user_tables \gexec""")
        students = add_students(marchers + RESERVES)
        band, reserves = students[:marchers], students[marchers:]
        token = ask("POST", f"/accounts/{band[0]}/token", status=201)["token"]

    first = season(band, reserves, token, 1)
    sql(f"delete from reserve where student_id <= {reserves[-1] - kept}")
    for revisions in earlier:
        add_old_show(band, revisions)
    sql("analyze")

    later = season(band, reserves, token, 10)
    slower = {name: (pages, later[name]) for name, pages in first.items() if later[name] > 2 * pages + 100}
    assert not slower, f"{marchers} marchers, after {earlier}, with {plans} plans: {slower}"


assert not sql("select relname from pg_stat_user_tables"), "this wipes its database, so it needs an empty one"

# Postgres may plan a statement for each call's values, or once for any values.
for past in PASTS:
    for plans in ["custom", "generic"]:
        compare(*past, plans)
