#!/usr/bin/env python3
"""Gives one importer 2,000 containers on the built server, and checks its bills and its plan."""
import datetime, http.cookiejar, json, os, subprocess, tempfile, time, urllib.request, uuid

URL = os.environ["URL"]
BATCH = 400
DAYS_OUT = [1, 4, 9, 30, 300]
TERMS = {"free_days": 3, "steps": [{"days": 2, "rate": 50}], "last_rate": 200}
browser = urllib.request.build_opener(
    urllib.request.ProxyHandler({}), urllib.request.HTTPCookieProcessor(http.cookiejar.CookieJar())
)


def call(export, **arguments):
    headers = {"Content-Type": "application/json", "Origin": URL, "Idempotency-Key": str(uuid.uuid4())}
    request = urllib.request.Request(f"{URL}/_calls/{export}", json.dumps(arguments).encode(), headers)
    began = time.monotonic()
    reply = browser.open(request, timeout=30).read()
    print(f"{export}: {time.monotonic() - began:.2f} s")
    return json.loads(reply or "null")


def number(serial):
    values = [31, 15, 30, 31] + [int(digit) for digit in f"{serial:06}"]
    return f"TEST{serial:06}{sum(value << i for i, value in enumerate(values)) % 11 % 10}"


def cost(days):
    return sum(0 if day <= 3 else 50 if day <= 5 else 200 for day in range(1, days + 1))


def days_from(first, last):
    return (datetime.date.fromisoformat(last) - datetime.date.fromisoformat(first)).days + 1


def check():
    call("account/sign_in", email="admin@example.com", password="a-long-password")
    importer = call("importers/add", name="Acme")
    call("contracts/set_terms", importer_id=importer, kind="dry_40", change={"was": None, "now": TERMS})
    today = datetime.date.fromisoformat(call("harbor/today"))
    for batch, days in enumerate(DAYS_OUT):
        call("landings/record", arrival={
            "importer_id": importer,
            "kind": "dry_40",
            "vessel": "Petrel",
            "date": str(today - datetime.timedelta(days - 1)),
            "numbers": " ".join(number(batch * BATCH + i) for i in range(BATCH)),
        })

    plan = call("unloading/plan", importer_id=importer)
    turns = [(turn["summary"]["landed"], turn["date"]) for turn in plan["suggestions"]]
    assert len(turns) == len(call("containers/out")) == BATCH * len(DAYS_OUT)
    assert plan["so_far"] == sum(cost(days_from(landed, plan["today"])) for landed, _ in turns)
    assert plan["if_followed"] == sum(cost(days_from(landed, emptied)) for landed, emptied in turns)


with tempfile.TemporaryDirectory() as folder:
    settings = {**os.environ, "ADMIN_EMAIL": "admin@example.com", "ADMIN_PASSWORD": "a-long-password"}
    server = subprocess.Popen([os.environ["PROGRAM"]], cwd=folder, env=settings, stdout=subprocess.PIPE)
    try:
        assert server.stdout.readline().startswith(b"ready")
        check()
    finally:
        server.terminate()
        server.wait()
