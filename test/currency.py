#!/usr/bin/env python3
"""Reads screens as the built server draws them, which is all that shows until the page's script has run."""
import datetime, html, re, urllib.request
from served import URL, browser, call, invoice, new_server, number, sign_in_as_admin, sign_in_for

TERMS = {"free_days": 3, "steps": [{"days": 2, "rate": 50}, {"days": 3, "rate": 100}], "last_rate": 200}
SIGNS = {"inr": "₹", "eur": "€", "cad": "CA$", "kes": "KES ", "usd": "$"}


# Acme's invoice 1 bills 400 for a container that's back, and 600 for one that's out.
def set_up(currency):
    sign_in_as_admin()
    settings = call("harbor/settings")
    call("harbor/change_settings", change={"was": settings, "now": {**settings, "currency": currency}})
    acme = call("importers/add", name="Acme")
    call("contracts/set_terms", importer_id=acme, kind="dry_40", change={"was": None, "now": TERMS})
    today = datetime.date.fromisoformat(call("harbor/today"))
    ago = lambda days: str(today - datetime.timedelta(days))
    arrival = {"importer_id": acme, "kind": "dry_40", "vessel": "Petrel"}
    call("landings/record", arrival={**arrival, "numbers": number(1), "date": ago(14), "returned": ago(7)})
    call("landings/record", arrival={**arrival, "numbers": number(2), "date": ago(9)})
    invoice(acme, ago(1))
    return acme


# Returns the screen's markup. A busy server may send a screen undrawn, so this asks again.
def load(path):
    request = urllib.request.Request(URL + path, headers={"Accept": "text/html", "Accept-Language": "en-US"})
    for _ in range(10):
        page = re.sub(r"(?s)<(script|style)\b.*?</\1>", "", browser.open(request, timeout=30).read().decode())
        if "<h1" in page:
            break
    return page


def words(page):
    return " ".join(html.unescape(re.sub(r"<[^>]*>", " ", page)).split())


# Follows every link, and returns the kinds of screen that had amounts.
def check_every_screen(sign):
    paths, with_amounts = ["/"], set()
    for path in paths:
        page = load(path)
        paths += sorted(set(re.findall(r'<a [^>]*href="(/[^"]*)"', page)) - set(paths))
        rest, count = re.subn(r"(?<![A-Z])" + re.escape(sign) + r"\d[\d,]*(\.\d\d)?", "", words(page))
        assert not re.search(r"[$€£₹]|\d\.\d\d\b", rest), f"{path} isn't all in {sign}: {words(page)}"
        if count:
            with_amounts.add(re.sub(r"/[0-9a-f]+$", "/ID", path))
    return with_amounts


for currency, sign in SIGNS.items():
    with new_server() as log:
        acme = set_up(currency)
        for_everyone = {"/containers", "/containers/ID", "/returned", "/invoices", "/invoices/ID"}
        assert check_every_screen(sign) >= for_everyone
        sign_in_for(acme, log)
        assert check_every_screen(sign) >= for_everyone | {"/", "/terms"}
        assert f"Total {sign}1,000.00" in words(load("/invoices/1"))
