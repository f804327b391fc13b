#!/usr/bin/env python3
"""Gives one importer 2,000 containers on the built server, and checks its bills, its plan, its invoices and moves."""
import datetime, time
from served import call, invoice, new_server, number, sign_in_as_admin, sign_in_for

BATCH = 400
DAYS_OUT = [1, 4, 9, 30, 300]
TERMS = {"free_days": 3, "steps": [{"days": 2, "rate": 50}], "last_rate": 200}


def cost(days):
    return sum(0 if day <= 3 else 50 if day <= 5 else 200 for day in range(1, days + 1))


def days_from(first, last):
    return (datetime.date.fromisoformat(last) - datetime.date.fromisoformat(first)).days + 1


def plan_and_seconds(importer):
    began = time.monotonic()
    return call("unloading/plan", importer_id=importer), time.monotonic() - began


# Checks the plan's totals, and returns the best of three times.
def check_plan(importer):
    plan, seconds = min((plan_and_seconds(importer) for _ in range(3)), key=lambda it: it[1])
    turns = [(turn["summary"]["landed"], turn["date"]) for turn in plan["suggestions"]]
    assert len(turns) == len(call("containers/out")) == BATCH * len(DAYS_OUT)
    assert plan["so_far"] == sum(cost(days_from(landed, plan["today"])) for landed, _ in turns)
    assert plan["if_followed"] == sum(cost(days_from(landed, emptied)) for landed, emptied in turns)
    return seconds


def add_flat_rate_importer(name):
    id = call("importers/add", name=name)
    flat = {"free_days": 0, "steps": [], "last_rate": 10}
    call("contracts/set_terms", importer_id=id, kind="dry_40", change={"was": None, "now": flat})
    return id


def move(id, importer):
    call("landings/move", seen=call("containers/details", id=id)["record"], importer_id=importer)


# Moves all that an importer has, and has been billed for, to one with no free days.
def check_moves(importer, today):
    bolt = add_flat_rate_importer("Bolt")
    ids = [it["id"] for it in call("containers/out")]
    for id in ids:
        move(id, bolt)
    assert len(call("unloading/plan", importer_id=bolt)["suggestions"]) == len(ids)

    credit = invoice(importer, today)
    assert all(line["is_moved"] for line in credit["lines"])
    assert credit["total"] == -BATCH * sum(cost(days) for days in DAYS_OUT[:-1])
    assert invoice(bolt, today)["total"] == BATCH * 10 * sum(DAYS_OUT[:-1])


# Containers that are back go to an importer that has had no invoice. Only the new ones count as
# billed by hand, and its preview warns of those.
def check_by_hand(importer, today):
    billed = [{"id": it["id"], "number": it["number"]} for it in call("containers/out")]
    arrival = {"importer_id": importer, "kind": "dry_40", "vessel": "", "date": str(today), "returned": str(today)}
    new = call("landings/record", arrival={**arrival, "numbers": " ".join(number(9000 + i) for i in range(BATCH))})
    call("returns/record", chosen=billed, date=str(today))
    cole = add_flat_rate_importer("Cole")
    for id in [it["id"] for it in billed] + new:
        move(id, cole)

    request = {"importer_id": cole, "last_day": str(today), "by_hand_through": str(today)}
    preview = call("invoicing/preview", request=request)
    assert preview["sheet"]["total"] == BATCH * 10 * sum(DAYS_OUT[:-1])
    assert preview["by_hand_total"] == BATCH * 10
    assert sorted(line["container_id"] for line in preview["moved_by_hand"]) == sorted(new)
    call("invoicing/issue", seen=preview["receipt"])


def check(log):
    sign_in_as_admin()
    importer = call("importers/add", name="Acme")
    call("contracts/set_terms", importer_id=importer, kind="dry_40", change={"was": None, "now": TERMS})
    today = datetime.date.fromisoformat(call("harbor/today"))
    for batch, days in enumerate(DAYS_OUT):
        call("landings/record", arrival={
            "importer_id": importer,
            "kind": "dry_40",
            "vessel": "Petrel",
            "date": str(today - datetime.timedelta(days - 1)),
            "numbers": " ".join(number(batch * BATCH + i) for i in range(BATCH)),
        })

    check_plan(importer)

    # A plan that runs for decades is about as quick as one that ends this week.
    sign_in_for(importer, log)
    large, small = {"by_weekday": [999] * 7}, {"by_weekday": [1] + [0] * 6}
    call("unloading/set_warehouse", importer_id=importer, change={"was": None, "now": large})
    for_days = check_plan(importer)
    call("unloading/set_warehouse", importer_id=importer, change={"was": large, "now": small})
    for_decades = check_plan(importer)
    assert for_decades < 3 * for_days + 0.3, f"{for_decades:.2f} s against {for_days:.2f} s"

    # The oldest batch costs as much as any, so it has the one to return first once it's empty.
    oldest = [it["id"] for it in sorted(call("containers/out"), key=lambda it: it["landed"])[:BATCH]]
    for id in oldest:
        call("unloading/set_emptied", id=id, is_emptied=True)
    plan = call("unloading/plan", importer_id=importer)
    assert [it["delay_cost"] for it in plan["emptied"]] == [200] * BATCH
    assert plan["urgent_empty"]["summary"]["id"] == oldest[0]

    sign_in_as_admin()
    first = invoice(importer, today)
    assert len(first["lines"]) == BATCH * sum(cost(days) > 0 for days in DAYS_OUT)
    assert first["total"] == BATCH * sum(cost(days) for days in DAYS_OUT)
    assert call("invoices/of_container", id=oldest[0])["billed"] == cost(DAYS_OUT[-1])

    for id in oldest:
        call("landings/remove", seen=call("containers/details", id=id)["record"])
    assert [it["id"] for it in call("removals/list")] == oldest[::-1]

    credit = invoice(importer, today)
    assert len(credit["lines"]) == BATCH and credit["total"] == -BATCH * cost(DAYS_OUT[-1])
    assert [it["total"] for it in call("invoices/list")] == [credit["total"], first["total"]]
    check_moves(importer, today)
    check_by_hand(importer, today)
    assert call("invoices/issued", number=1)["sheet"] == first


with new_server() as log:
    check(log)
