#!/usr/bin/env python3
"""Gives one importer 2,000 containers on the built server, and checks its bills, its plan, its invoices and moves.

Each check gets a new server.
"""
import datetime, time
from served import call, invoice, new_server, number, sign_in_as_admin, sign_in_for

BATCH = 400
DAYS_OUT = [1, 4, 9, 30, 300]  # One batch has been out for each of these.
TERMS = {"free_days": 3, "steps": [{"days": 2, "rate": 50}], "last_rate": 200}
FLAT_TERMS = {"free_days": 0, "steps": [], "last_rate": 10}


def cost(days):
    return sum(0 if day <= 3 else 50 if day <= 5 else 200 for day in range(1, days + 1))


TOTAL = BATCH * sum(cost(days) for days in DAYS_OUT)
FLAT_TOTAL = BATCH * 10 * sum(DAYS_OUT)


def days_from(first, last):
    return (datetime.date.fromisoformat(last) - datetime.date.fromisoformat(first)).days + 1


def add_importer(name, terms):
    id = call("importers/add", name=name)
    call("contracts/set_terms", importer_id=id, kind="dry_40", change={"was": None, "now": terms})
    return id


def land_batch(importer, batch, date, returned=None):
    numbers = " ".join(number(batch * BATCH + i) for i in range(BATCH))
    arrival = {"importer_id": importer, "kind": "dry_40", "vessel": "Petrel", "date": str(date), "numbers": numbers}
    return call("landings/record", arrival={**arrival, "returned": returned and str(returned)})


# Signs in as the admin, and returns the importer that has all the containers, and today's date.
def set_up():
    sign_in_as_admin()
    acme = add_importer("Acme", TERMS)
    today = datetime.date.fromisoformat(call("harbor/today"))
    for batch, days in enumerate(DAYS_OUT):
        land_batch(acme, batch, today - datetime.timedelta(days - 1))
    return acme, today


def ids_out():
    return [it["id"] for it in sorted(call("containers/out"), key=lambda it: it["landed"])]


def as_seen(id):
    return call("containers/details", id=id)["record"]


def move_all(ids, importer):
    for id in ids:
        call("landings/move", seen=as_seen(id), importer_id=importer)


def plan_and_seconds(importer):
    began = time.monotonic()
    return call("unloading/plan", importer_id=importer), time.monotonic() - began


# Checks the plan's totals, and returns the best of three times.
def time_plan(importer):
    plan, seconds = min((plan_and_seconds(importer) for _ in range(3)), key=lambda it: it[1])
    turns = [(turn["summary"]["landed"], turn["date"]) for turn in plan["suggestions"]]
    assert len(turns) == len(call("containers/out")) == BATCH * len(DAYS_OUT)
    assert plan["so_far"] == sum(cost(days_from(landed, plan["today"])) for landed, _ in turns)
    assert plan["if_followed"] == sum(cost(days_from(landed, emptied)) for landed, emptied in turns)
    return seconds


# A plan that runs for decades is about as quick as one that ends this week.
def check_plan(log):
    acme, _ = set_up()
    time_plan(acme)

    sign_in_for(acme, log)
    large, small = {"by_weekday": [999] * 7}, {"by_weekday": [1] + [0] * 6}
    call("unloading/set_warehouse", importer_id=acme, change={"was": None, "now": large})
    for_days = time_plan(acme)
    call("unloading/set_warehouse", importer_id=acme, change={"was": large, "now": small})
    for_decades = time_plan(acme)
    assert for_decades < 3 * for_days + 0.3, f"{for_decades:.2f} s against {for_days:.2f} s"


# Has the importer's clerk mark the oldest batch as emptied, and returns its ids.
def empty_oldest(importer, log):
    sign_in_for(importer, log)
    oldest = ids_out()[:BATCH]
    for id in oldest:
        call("unloading/set_emptied", id=id, is_emptied=True)
    return oldest


# The oldest batch costs as much as any, so it has the one to return first once it's empty.
def check_emptied(log):
    acme, _ = set_up()
    oldest = empty_oldest(acme, log)
    plan = call("unloading/plan", importer_id=acme)
    assert [it["delay_cost"] for it in plan["emptied"]] == [200] * BATCH
    assert plan["urgent_empty"]["summary"]["id"] == oldest[0]


# Emptied containers are billed like the rest, and credited once they're removed.
def check_invoices(log):
    acme, today = set_up()
    oldest = empty_oldest(acme, log)
    sign_in_as_admin()
    first = invoice(acme, today)
    assert len(first["lines"]) == BATCH * sum(cost(days) > 0 for days in DAYS_OUT)
    assert first["total"] == TOTAL
    assert call("invoices/of_container", id=oldest[0])["billed"] == cost(DAYS_OUT[-1])

    for id in oldest:
        call("landings/remove", seen=as_seen(id))
    assert [it["id"] for it in call("removals/list")] == oldest[::-1]

    credit = invoice(acme, today)
    assert len(credit["lines"]) == BATCH and credit["total"] == -BATCH * cost(DAYS_OUT[-1])
    assert [it["total"] for it in call("invoices/list")] == [credit["total"], first["total"]]
    assert call("invoices/issued", number=1)["sheet"] == first


# Moves all that an importer has been billed for to one with no free days.
def check_moves(log):
    acme, today = set_up()
    first, ids = invoice(acme, today), ids_out()
    bolt = add_importer("Bolt", FLAT_TERMS)
    move_all(ids, bolt)
    assert len(call("unloading/plan", importer_id=bolt)["suggestions"]) == len(ids)

    credit = invoice(acme, today)
    assert all(line["is_moved"] for line in credit["lines"]) and credit["total"] == -TOTAL
    assert invoice(bolt, today)["total"] == FLAT_TOTAL
    assert call("invoices/issued", number=1)["sheet"] == first


# Containers that are back go to an importer that has had no invoice. Only the new ones count as
# billed by hand, and its preview warns of those.
def check_by_hand(log):
    acme, today = set_up()
    invoice(acme, today)

    # The newest batch costs Acme nothing, so it takes Bolt's invoice for all to have been billed.
    billed, bolt = ids_out(), add_importer("Bolt", FLAT_TERMS)
    move_all(billed, bolt)
    invoice(acme, today)
    invoice(bolt, today)

    chosen = [{"id": it["id"], "number": it["number"]} for it in call("containers/out")]
    call("returns/record", chosen=chosen, date=str(today))
    new = land_batch(acme, len(DAYS_OUT), today, returned=today)
    cole = add_importer("Cole", FLAT_TERMS)
    move_all(billed + new, cole)

    request = {"importer_id": cole, "last_day": str(today), "by_hand_through": str(today)}
    preview = call("invoicing/preview", request=request)
    assert preview["sheet"]["total"] == FLAT_TOTAL
    assert preview["by_hand_total"] == BATCH * 10
    assert sorted(line["container_id"] for line in preview["moved_by_hand"]) == sorted(new)
    earlier = call("invoices/issued", number=1)
    call("invoicing/issue", seen=preview["receipt"])
    assert call("invoices/issued", number=1) == earlier


for check in [check_plan, check_emptied, check_invoices, check_moves, check_by_hand]:
    with new_server() as log:
        check(log)
