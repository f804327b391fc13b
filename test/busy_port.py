#!/usr/bin/env python3
"""Gives one importer 2,000 containers on the built server, and checks its bills, its plan, its invoices and moves."""
import datetime, http.cookiejar, json, os, re, subprocess, tempfile, time, urllib.request, uuid

URL = os.environ["URL"]
BATCH = 400
DAYS_OUT = [1, 4, 9, 30, 300]
TERMS = {"free_days": 3, "steps": [{"days": 2, "rate": 50}], "last_rate": 200}
browser = urllib.request.build_opener(
    urllib.request.ProxyHandler({}), urllib.request.HTTPCookieProcessor(http.cookiejar.CookieJar())
)


def call(export, **arguments):
    headers = {"Content-Type": "application/json", "Origin": URL, "Idempotency-Key": str(uuid.uuid4())}
    request = urllib.request.Request(f"{URL}/_calls/{export}", json.dumps(arguments).encode(), headers)
    began = time.monotonic()
    reply = browser.open(request, timeout=30).read()
    print(f"{export}: {time.monotonic() - began:.2f} s")
    return json.loads(reply or "null")


def number(serial):
    values = [31, 15, 30, 31] + [int(digit) for digit in f"{serial:06}"]
    return f"TEST{serial:06}{sum(value << i for i, value in enumerate(values)) % 11 % 10}"


def cost(days):
    return sum(0 if day <= 3 else 50 if day <= 5 else 200 for day in range(1, days + 1))


def days_from(first, last):
    return (datetime.date.fromisoformat(last) - datetime.date.fromisoformat(first)).days + 1


def wait_for(pattern, log):
    for _ in range(300):
        if found := re.search(pattern, open(log).read(), re.MULTILINE):
            return found
        time.sleep(0.1)
    raise TimeoutError(f"the server never printed {pattern}")


def sign_in_for(importer, log):
    position = {"role": "importer", "importer_id": importer}
    call("people/invite", name="Ann", email="ann@example.com", position=position)
    call("reset/set_password", code=wait_for(r"/reset#([\w.-]+)", log)[1], password="a-long-password")
    call("account/sign_in", email="ann@example.com", password="a-long-password")


def plan_and_seconds(importer):
    began = time.monotonic()
    return call("unloading/plan", importer_id=importer), time.monotonic() - began


# Checks the plan's totals, and returns the best of three times.
def check_plan(importer):
    plan, seconds = min((plan_and_seconds(importer) for _ in range(3)), key=lambda it: it[1])
    turns = [(turn["summary"]["landed"], turn["date"]) for turn in plan["suggestions"]]
    assert len(turns) == len(call("containers/out")) == BATCH * len(DAYS_OUT)
    assert plan["so_far"] == sum(cost(days_from(landed, plan["today"])) for landed, _ in turns)
    assert plan["if_followed"] == sum(cost(days_from(landed, emptied)) for landed, emptied in turns)
    return seconds


# Issues an invoice, and returns it as it's read back.
def invoice(importer, last_day):
    preview = call("invoicing/preview", request={"importer_id": importer, "last_day": str(last_day)})
    sheet = call("invoices/issued", number=call("invoicing/issue", seen=preview["receipt"]))["sheet"]
    assert sheet == preview["sheet"]
    return sheet


# Moves all that an importer has, and has been billed for, to one with no free days.
def check_moves(importer, today):
    bolt = call("importers/add", name="Bolt")
    flat = {"free_days": 0, "steps": [], "last_rate": 10}
    call("contracts/set_terms", importer_id=bolt, kind="dry_40", change={"was": None, "now": flat})
    ids = [it["id"] for it in call("containers/out")]
    for id in ids:
        call("landings/move", seen=call("containers/details", id=id)["record"], importer_id=bolt)
    assert len(call("unloading/plan", importer_id=bolt)["suggestions"]) == len(ids)

    credit = invoice(importer, today)
    assert all(line["is_moved"] for line in credit["lines"])
    assert credit["total"] == -BATCH * sum(cost(days) for days in DAYS_OUT[:-1])
    assert invoice(bolt, today)["total"] == BATCH * 10 * sum(DAYS_OUT[:-1])


def check(log):
    call("account/sign_in", email="admin@example.com", password="a-long-password")
    importer = call("importers/add", name="Acme")
    call("contracts/set_terms", importer_id=importer, kind="dry_40", change={"was": None, "now": TERMS})
    today = datetime.date.fromisoformat(call("harbor/today"))
    for batch, days in enumerate(DAYS_OUT):
        call("landings/record", arrival={
            "importer_id": importer,
            "kind": "dry_40",
            "vessel": "Petrel",
            "date": str(today - datetime.timedelta(days - 1)),
            "numbers": " ".join(number(batch * BATCH + i) for i in range(BATCH)),
        })

    check_plan(importer)

    # A plan that runs for decades is about as quick as one that ends this week.
    sign_in_for(importer, log)
    large, small = {"by_weekday": [999] * 7}, {"by_weekday": [1] + [0] * 6}
    call("unloading/set_warehouse", importer_id=importer, change={"was": None, "now": large})
    for_days = check_plan(importer)
    call("unloading/set_warehouse", importer_id=importer, change={"was": large, "now": small})
    for_decades = check_plan(importer)
    assert for_decades < 3 * for_days + 0.3, f"{for_decades:.2f} s against {for_days:.2f} s"

    # The oldest batch costs as much as any, so it has the one to return first once it's empty.
    oldest = [it["id"] for it in sorted(call("containers/out"), key=lambda it: it["landed"])[:BATCH]]
    for id in oldest:
        call("unloading/set_emptied", id=id, is_emptied=True)
    plan = call("unloading/plan", importer_id=importer)
    assert [it["delay_cost"] for it in plan["emptied"]] == [200] * BATCH
    assert plan["urgent_empty"]["summary"]["id"] == oldest[0]

    call("account/sign_in", email="admin@example.com", password="a-long-password")
    first = invoice(importer, today)
    assert len(first["lines"]) == BATCH * sum(cost(days) > 0 for days in DAYS_OUT)
    assert first["total"] == BATCH * sum(cost(days) for days in DAYS_OUT)
    assert call("invoices/of_container", id=oldest[0])["billed"] == cost(DAYS_OUT[-1])

    for id in oldest:
        call("landings/remove", seen=call("containers/details", id=id)["record"])
    assert [it["id"] for it in call("removals/list")] == oldest[::-1]

    credit = invoice(importer, today)
    assert len(credit["lines"]) == BATCH and credit["total"] == -BATCH * cost(DAYS_OUT[-1])
    assert [it["total"] for it in call("invoices/list")] == [credit["total"], first["total"]]
    check_moves(importer, today)
    assert call("invoices/issued", number=1)["sheet"] == first


with tempfile.TemporaryDirectory() as folder:
    settings = {**os.environ, "ADMIN_EMAIL": "admin@example.com", "ADMIN_PASSWORD": "a-long-password"}
    log = os.path.join(folder, "log")
    with open(log, "w") as output:
        server = subprocess.Popen(
            [os.environ["PROGRAM"]], cwd=folder, env={**settings, "SMTP": "log"}, stdout=output, stderr=output
        )
    try:
        wait_for("^ready", log)
        check(log)
    finally:
        server.terminate()
        server.wait()
