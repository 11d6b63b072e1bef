"""What the scripts share: a client for the built program, and the largest drills."""
import contextlib
import json
import os
import subprocess
import time
import urllib.error
import urllib.request

MARCHERS, FORMATIONS = 1000, 200
TOKEN = "the-admin-token-for-this-script"


def call(method, path, body=None, status=200, quiet=False, token=TOKEN):
    data = None if body is None else json.dumps(body, separators=(",", ":")).encode()
    text = send(method, path, data, status, quiet, token)
    return json.loads(text) if text.startswith("{") else text


def send(method, path, data=None, status=200, quiet=False, token=TOKEN):
    headers = {"authorization": f"Bearer {token}", "content-type": "application/json"}
    request = urllib.request.Request(os.environ["URL"] + path, data, headers, method=method)
    started = time.monotonic()
    try:
        reply = urllib.request.urlopen(request, timeout=60)
    except urllib.error.HTTPError as refused:
        reply = refused
    text = reply.read().decode()
    assert reply.status == status, (method, path, reply.status, text[:500])
    if not quiet:
        print(f"{time.monotonic() - started:5.2f} s  {method} {path}, {len(data or '')} bytes")
    return text


def timed(method, path, body=None, status=200):
    """Returns how many seconds the call took."""
    started = time.monotonic()
    call(method, path, body, status, quiet=True)
    return time.monotonic() - started


def sql(statements):
    """Goes straight to the program's database."""
    psql = ["psql", "-qAtX", "-v", "ON_ERROR_STOP=1", os.environ["DATABASE_URL"]]
    quietly = f"set client_min_messages = error; {statements}"
    return subprocess.run(psql, input=quietly, stdout=subprocess.PIPE, text=True, check=True).stdout


def wait_until_up():
    for _ in range(1500):
        try:
            return call("GET", "/healthz", quiet=True)
        except (OSError, AssertionError):
            time.sleep(0.02)
    raise SystemExit("the server didn't start")


def drill(marchers, line_size):
    """The lines step forward and back, and everyone follows the marcher before."""
    def line(row, forward):
        y = 2 * row - 1000 + forward
        return {
            "from": {"x": -line_size + 1, "y": y},
            "to": {"x": line_size - 1, "y": y},
            "places": marchers[row * line_size:(row + 1) * line_size],
        }

    formations = [{
        "name": f"Set {number} ".ljust(100, "."),
        "counts": 8,
        "lines": [line(row, number % 2) for row in range(len(marchers) // line_size)],
        "follows": [{"follower": b, "leader": a} for a, b in zip(marchers, marchers[1:])],
    } for number in range(FORMATIONS)]
    return {"max_stride": 1, "min_spacing": 2, "marchers": marchers, "formations": formations}


def one_line(band, counts):
    line = {"from": {"x": 0, "y": 0}, "to": {"x": len(band) - 1, "y": 0}, "places": band}
    formation = {"name": "A", "counts": counts, "lines": [line]}
    return {"max_stride": 1, "marchers": band, "formations": [formation]}


def wide_name(number):
    """Each character takes 12 bytes, as Python's JSON escapes it."""
    return "🎺" * 99 + chr(0x1F400 + number)


def widest_drill(band):
    """Every marcher and every gap has a line, and the names and numbers are as long as can be."""
    def solo(y, student):
        return {"from": {"x": -1000, "y": y}, "to": {"x": -1000, "y": y}, "places": [student]}

    lines = [solo(-1000 + row / 4, student) for row, student in enumerate(band + [None] * MARCHERS)]
    ring = [{"follower": b, "leader": a} for a, b in zip(band, band[1:] + band[:1])]
    return {"max_stride": 100, "min_spacing": 0.25, "marchers": band, "formations": [
        {"name": wide_name(number), "counts": 10_000, "lines": lines, "follows": ring}
        for number in range(FORMATIONS)
    ]}


def add_students(count):
    return [
        call("POST", "/accounts", {"name": f"Student {n}", "role": "student"}, 201, quiet=True)["id"]
        for n in range(count)
    ]


def add_show(draft, title="Fall", quiet=False):
    """Returns the new show's path."""
    saved = call("POST", "/shows", {"title": title, "drill": draft}, 201, quiet)
    assert saved["revised_sheets"] == sorted(draft["marchers"])
    return f"/shows/{saved['show']}"


@contextlib.contextmanager
def serving():
    server = subprocess.Popen([os.environ["PROGRAM"]], env=os.environ | {"ADMIN_TOKEN": TOKEN})
    try:
        wait_until_up()
        yield server
    finally:
        server.terminate()
        server.wait()


def run(main):
    with serving() as server:
        main()
        subprocess.run(["grep", "VmHWM", f"/proc/{server.pid}/status"])
