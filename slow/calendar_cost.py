#!/usr/bin/env python3
# Fails if races that were never published slow down the calendar. Run it from the project's top,
# after `stet build`. It times the real server, so it's kept out of the gate.
import http.client, json, os, subprocess, tempfile, time

PORT, PADDLERS, RACES_RUN, RACES_NOT_RUN = 8097, 30, 150, 30
ADMIN = {"email": "admin@example.com", "password": "a-long-password"}
connection = http.client.HTTPConnection("127.0.0.1", PORT, timeout=30)
headers = {"content-type": "application/json", "origin": f"http://127.0.0.1:{PORT}"}


def call(export, **arguments):
    connection.request("POST", f"/_calls/{export}", json.dumps(arguments), headers)
    reply = connection.getresponse()
    body = reply.read()
    assert reply.status == 200, (export, reply.status, body)
    if cookies := reply.headers.get_all("set-cookie"):
        headers["cookie"] = "; ".join(it.split(";")[0] for it in cookies)
    return json.loads(body) if body else None


def race_with(paddlers):
    details = {"name": "Pursuit", "starts_at": "2099-01-01T00:00:00Z", "notes": ""}
    race = call("races/schedule", details=details)
    for paddler in paddlers:
        call("walk_ups/add", race_id=race, paddler_id=paddler, craft="kayak")
    return race


def run(race, paddlers):
    call("publishing/publish", race_id=race, seen=call("sheets/one", id=race)["lines"])
    call("race_clock/start", race_id=race)
    zero = call("sheets/one", id=race)["clock_zero"]
    for paddler in paddlers:
        call("race_clock/tap", paddler_id=paddler, race_id=race, zero=zero, time="20:00.0")


def calendar_ms():
    times = []
    for _ in range(5):
        began = time.monotonic()
        call("races/list")
        times.append(1000 * (time.monotonic() - began))
    return min(times)


def measure():
    call("account/sign_in", **ADMIN)
    first = race_with([])
    for number in range(PADDLERS):
        call("walk_ups/add_guest", race_id=first, name=f"G{number}", craft="kayak", estimate="20")
    paddlers = [line["paddler_id"] for line in call("sheets/one", id=first)["lines"]]
    run(first, paddlers)
    for _ in range(RACES_RUN - 1):
        run(race_with(paddlers), paddlers)

    before = calendar_ms()
    for _ in range(RACES_NOT_RUN):
        race_with(paddlers)
    after = calendar_ms()
    print(f"{before:.0f} ms for {RACES_RUN} races, {after:.0f} ms with {RACES_NOT_RUN} unpublished")
    assert after < 2 * before, "a fifth more races have doubled the calendar's cost"


with tempfile.TemporaryDirectory() as data:
    settings = {"PORT": str(PORT), "DATA": data}
    settings |= {"ADMIN_EMAIL": ADMIN["email"], "ADMIN_PASSWORD": ADMIN["password"]}
    server = subprocess.Popen(["tmp/main"], env=os.environ | settings, stderr=subprocess.DEVNULL)
    try:
        time.sleep(2)
        measure()
    finally:
        server.terminate()
        server.wait()
