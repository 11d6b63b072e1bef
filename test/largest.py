#!/usr/bin/env python3
"""Runs the largest show that the limits allow through each route of the built program."""
from band import (
    FORMATIONS, MARCHERS, add_show, add_students, call, drill, run, send, wide_name, widest_drill,
)


def send_widest_bodies(band):
    """No request that's within the limits is too large, and what's served can be sent back."""
    widest = widest_drill(band)
    names = [formation["name"] for formation in widest["formations"]]
    lines = widest["formations"][0]["lines"]

    call("POST", "/accounts", {"name": wide_name(0), "role": "student"}, 201)
    show = add_show(widest, title=wide_name(0))
    call("POST", f"{show}/removals", {
        "based_on": 1, "student": band[0], "repair": "respace",
        "except": dict.fromkeys(names, "leave_gap"),
    })
    call("POST", f"{show}/additions", {
        "based_on": 2, "student": band[0], "place": "only_gap",
        "except": dict.fromkeys(names, {"gap_at": lines[-1]["from"]}),
    })

    # The server writes each length with two decimals, so this is longer than the upload was.
    _, served = send("GET", f"{show}?revision=1").split(',"drill":')
    upload = ('{"based_on":3,"drill":' + served).encode()
    send("PUT", f"{show}/drill?preview=true", upload, 400)
    send("PUT", f"{show}/drill", upload)
    assert send("GET", show).endswith(served)


def main():
    *band, reserve = add_students(MARCHERS + 1)

    # A line for each marcher is the largest drill, and one line for all moves the most people.
    add_show(drill(band, 1))
    assert call("GET", "/shows/1")["drill"] == drill(band, 1)
    call("POST", "/shows/1/removals", {"based_on": 1, "student": band[0], "repair": "leave_gap"})
    call("PUT", "/shows/1/drill", {"based_on": 2, "drill": drill(band, MARCHERS)})

    crowded = drill(band, MARCHERS) | {"marchers": [], "max_stride": 0.01}
    for formation in crowded["formations"]:
        formation["lines"] *= 2
        formation["follows"] *= 2
    refused = call("PUT", "/shows/1/drill", {"based_on": 3, "drill": crowded}, 422)
    assert len(refused["problems"]) == 100
    crowded["formations"][0]["lines"] *= 2
    call("PUT", "/shows/1/drill", {"based_on": 3, "drill": crowded}, 400)

    # Nearly every two marchers are too close, and each problem has a long name.
    huddle = drill(band, 40) | {"min_spacing": 10}
    for number, formation in enumerate(huddle["formations"]):
        formation["name"] = wide_name(number)
        for row, line in enumerate(formation["lines"]):
            line["from"], line["to"] = {"x": 0, "y": row / 4}, {"x": 9.75, "y": row / 4}
    refused = call("PUT", "/shows/1/drill", {"based_on": 3, "drill": huddle}, 422)
    assert [problem["fault"]["problem"] for problem in refused["problems"]] == ["too_close"] * 100

    newcomer = {"based_on": 3, "student": reserve, "place": {"after": band[0]}}
    refused = call("POST", "/shows/1/additions", newcomer, 422)
    assert refused["problems"] == [{"fault": {"problem": "band_is_full"}}]

    call("PUT", f"/shows/1/reserves/{reserve}", status=204)
    call("POST", "/shows/1/substitutions", {"based_on": 3, "student": band[1], "reserve": reserve})
    saved = call("POST", "/shows/1/removals", {"based_on": 4, "student": band[0], "repair": "respace"})
    assert len(saved["revised_sheets"]) > 900
    call("POST", "/shows/1/additions", {"based_on": 5, "student": band[0], "place": {"before": reserve}})

    spots = call("GET", f"/shows/1/formations/{FORMATIONS}")["spots"]
    assert [spot["at"]["x"] for spot in spots] == list(range(-999, 1000, 2))
    assert [spot["student"] for spot in spots] == [band[0], reserve] + band[2:]
    sheet = call("GET", f"/shows/1/sheets/{band[500]}")
    assert sheet["since"] == 1 and all("at" in marked["changes"] for marked in sheet["positions"])
    call("PUT", f"/shows/1/sheets/{band[500]}/seen", {"revision": 5}, 204)
    sheet = call("GET", f"/shows/1/sheets/{band[500]}")
    assert [marked["changes"] for marked in sheet["positions"]] == [["at"]] * FORMATIONS
    assert call("GET", f"/shows/1/sheets/{band[500]}/text").count("(was ") == FORMATIONS

    send_widest_bodies(band)


run(main)
