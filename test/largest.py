#!/usr/bin/env python3
"""Runs the largest show that the limits allow through each route of the built program."""
import json
import os
import subprocess
import time
import urllib.error
import urllib.request

MARCHERS, FORMATIONS = 1000, 200
TOKEN = "the-admin-token-for-this-script"


def call(method, path, body=None, status=200, quiet=False):
    data = None if body is None else json.dumps(body, separators=(",", ":")).encode()
    text = send(method, path, data, status, quiet)
    return json.loads(text) if text.startswith("{") else text


def send(method, path, data=None, status=200, quiet=False):
    headers = {"authorization": f"Bearer {TOKEN}", "content-type": "application/json"}
    request = urllib.request.Request(os.environ["URL"] + path, data, headers, method=method)
    started = time.monotonic()
    try:
        reply = urllib.request.urlopen(request, timeout=60)
    except urllib.error.HTTPError as refused:
        reply = refused
    text = reply.read().decode()
    assert reply.status == status, (method, path, reply.status, text[:500])
    if not quiet:
        print(f"{time.monotonic() - started:5.2f} s  {method} {path}, {len(data or '')} bytes")
    return text


def wait_until_up():
    for _ in range(300):
        try:
            return call("GET", "/healthz", quiet=True)
        except (OSError, AssertionError):
            time.sleep(0.1)
    raise SystemExit("the server didn't start")


def drill(marchers, line_size):
    """The lines step forward and back, and everyone follows the marcher before."""
    def line(row, forward):
        y = 2 * row - 1000 + forward
        return {
            "from": {"x": -line_size + 1, "y": y},
            "to": {"x": line_size - 1, "y": y},
            "places": marchers[row * line_size:(row + 1) * line_size],
        }

    formations = [{
        "name": f"Set {number} ".ljust(100, "."),
        "counts": 8,
        "lines": [line(row, number % 2) for row in range(len(marchers) // line_size)],
        "follows": [{"follower": b, "leader": a} for a, b in zip(marchers, marchers[1:])],
    } for number in range(FORMATIONS)]
    return {"max_stride": 1, "min_spacing": 2, "marchers": marchers, "formations": formations}


def wide_name(number):
    """Each character takes 12 bytes, as Python's JSON escapes it."""
    return "🎺" * 99 + chr(0x1F400 + number)


def send_widest_bodies(band):
    """No request that's within the limits is too large, and what's served can be sent back."""
    def solo(y, student):
        return {"from": {"x": -1000, "y": y}, "to": {"x": -1000, "y": y}, "places": [student]}

    lines = [solo(-1000 + row / 4, student) for row, student in enumerate(band + [None] * MARCHERS)]
    ring = [{"follower": b, "leader": a} for a, b in zip(band, band[1:] + band[:1])]
    names = [wide_name(number) for number in range(FORMATIONS)]
    widest = {"max_stride": 100, "min_spacing": 0.25, "marchers": band, "formations": [
        {"name": name, "counts": 10_000, "lines": lines, "follows": ring} for name in names
    ]}

    call("POST", "/accounts", {"name": wide_name(0), "role": "student"}, 201)
    show = f"/shows/{call('POST', '/shows', {'title': wide_name(0), 'drill': widest}, 201)['show']}"
    call("POST", f"{show}/removals", {
        "based_on": 1, "student": band[0], "repair": "respace",
        "except": dict.fromkeys(names, "leave_gap"),
    })
    call("POST", f"{show}/additions", {
        "based_on": 2, "student": band[0], "place": "only_gap",
        "except": dict.fromkeys(names, {"gap_at": lines[-1]["from"]}),
    })

    # The server writes each length with two decimals, so this is longer than the upload was.
    _, served = send("GET", f"{show}?revision=1").split(',"drill":')
    send("PUT", f"{show}/drill", ('{"based_on":3,"drill":' + served).encode())
    assert send("GET", show).endswith(served)


def main():
    wait_until_up()
    *band, reserve = [
        call("POST", "/accounts", {"name": f"Student {n}", "role": "student"}, 201, quiet=True)["id"]
        for n in range(MARCHERS + 1)
    ]

    # A line for each marcher is the largest drill, and one line for all moves the most people.
    saved = call("POST", "/shows", {"title": "Largest", "drill": drill(band, 1)}, 201)
    assert saved["revised_sheets"] == band
    assert call("GET", "/shows/1")["drill"] == drill(band, 1)
    call("POST", "/shows/1/removals", {"based_on": 1, "student": band[0], "repair": "leave_gap"})
    call("PUT", "/shows/1/drill", {"based_on": 2, "drill": drill(band, MARCHERS)})

    crowded = drill(band, MARCHERS) | {"marchers": [], "max_stride": 0.01}
    for formation in crowded["formations"]:
        formation["lines"] *= 2
        formation["follows"] *= 2
    refused = call("PUT", "/shows/1/drill", {"based_on": 3, "drill": crowded}, 422)
    assert len(refused["problems"]) == 100
    crowded["formations"][0]["lines"] *= 2
    call("PUT", "/shows/1/drill", {"based_on": 3, "drill": crowded}, 400)

    # Nearly every two marchers are too close, and each problem has a long name.
    huddle = drill(band, 40) | {"min_spacing": 10}
    for number, formation in enumerate(huddle["formations"]):
        formation["name"] = wide_name(number)
        for row, line in enumerate(formation["lines"]):
            line["from"], line["to"] = {"x": 0, "y": row / 4}, {"x": 9.75, "y": row / 4}
    refused = call("PUT", "/shows/1/drill", {"based_on": 3, "drill": huddle}, 422)
    assert [problem["fault"]["problem"] for problem in refused["problems"]] == ["too_close"] * 100

    newcomer = {"based_on": 3, "student": reserve, "place": {"after": band[0]}}
    refused = call("POST", "/shows/1/additions", newcomer, 422)
    assert refused["problems"] == [{"fault": {"problem": "band_is_full"}}]

    call("PUT", f"/shows/1/reserves/{reserve}", status=204)
    call("POST", "/shows/1/substitutions", {"based_on": 3, "student": band[1], "reserve": reserve})
    saved = call("POST", "/shows/1/removals", {"based_on": 4, "student": band[0], "repair": "respace"})
    assert len(saved["revised_sheets"]) > 900
    call("POST", "/shows/1/additions", {"based_on": 5, "student": band[0], "place": {"before": reserve}})

    spots = call("GET", f"/shows/1/formations/{FORMATIONS}")["spots"]
    assert [spot["at"]["x"] for spot in spots] == list(range(-999, 1000, 2))
    assert [spot["student"] for spot in spots] == [band[0], reserve] + band[2:]
    sheet = call("GET", f"/shows/1/sheets/{band[500]}")
    assert sheet["since"] == 1 and all("at" in marked["changes"] for marked in sheet["positions"])
    call("PUT", f"/shows/1/sheets/{band[500]}/seen", {"revision": 5}, 204)
    sheet = call("GET", f"/shows/1/sheets/{band[500]}")
    assert [marked["changes"] for marked in sheet["positions"]] == [["at"]] * FORMATIONS
    assert call("GET", f"/shows/1/sheets/{band[500]}/text").count("(was ") == FORMATIONS

    send_widest_bodies(band)


server = subprocess.Popen([os.environ["PROGRAM"]], env=os.environ | {"ADMIN_TOKEN": TOKEN})
try:
    main()
    subprocess.run(["grep", "VmHWM", f"/proc/{server.pid}/status"])
finally:
    server.terminate()
    server.wait()
