# Return This Container First

This is a shipping line's portal for its importers. A container that has landed gets some free days, and then a daily charge that rises in steps until it's returned. The app tracks those charges, and tells each importer which container to unload first.

- **An importer's people** say how many containers their warehouse can empty each day. They get a day-by-day order, what it will cost, a calendar of each container's bill, and their invoices.
- **Agents** work for the line. They set each importer's terms, record landings and returns, excuse days when the port was closed, issue invoices, and invite the importers' people.
- **Admins** are agents who also give out roles, and set the port's time zone and currency.

## From a new server to a plan
The app is written in Stet. Start it from this folder with this command, and wait until it prints `ready 8080`. It saves its data in data/.

    ADMIN_EMAIL=admin@example.com ADMIN_PASSWORD=a-long-password stet run

1. Open http://127.0.0.1:8080, and sign in with that address and password.
2. Under **Importers**, press **Add importer**, and add `Acme`.
3. Press **Set** on the 40 ft dry card, and save the terms that the form suggests. They give 5 free days, 5 days at $75, and then $150 a day.
4. Press **Set** on the Reefer card. Enter `2` free days, `200` for step 1 and `300` a day after that, and save them.
5. Under **Containers**, press **Record a landing**, and record `CSQU3054383` for Acme as a 40 ft dry. The form suggests the port's date today, so change that to six days earlier.
6. Record `MSKU9070323` for Acme in the same way, as a Reefer that landed two days before today.
7. Under **People**, press **Invite someone**, and invite `Ann`, at `ann@example.com`, to work for Acme. The server prints her mail in the terminal.
8. Open the link in that mail, choose a password such as `another-password`, and sign in as Ann. Her first screen is Acme's plan.
9. Until an importer says otherwise, its plan assumes one container each weekday. Enter `1` for Sat and Sun too, so that these figures hold on any day, and press **Update the plan**.

Under "Return this container first", Ann sees MSKU9070323, with the words "Empty it today. If it's still out tomorrow, that day costs $200.00." It goes ahead of the older container because that one costs only $75 a day.

| Day | Container | Badge | So far |
|-|-|-|-|
| Today | MSKU9070323 | Step 1 · 1 day late | $200.00 |
| Tomorrow | CSQU3054383 | Step 1 · 2 days late | $150.00 |

The charges so far are $350.00, and $75.00 is still to come on this plan, which is "$125.00 less than oldest first". Ann marks each container as it's emptied, and its charges stop once an agent records its return.

## Running a real port
Choose the time zone and currency under Settings first, since the currency can't change once there are terms. NOTES.md has the full rules.

**Terms.** A container is billed by the terms that were in force on the day it landed, even if it's recorded later. Terms can't be dated ahead or back, so set them on the day that they begin.

**Invoices.** An invoice bills each container's charges through a last day, less all that's been billed for it before. It never changes, so a later closure or correction is settled by the next one. **If an importer has been billed by hand, say through which date on its first invoice,** since no later one can. Payments, tax and mailing invoices stay outside the app.

**Mistakes.** An agent can correct a landing or a return on the container's page. If it was recorded for the wrong importer, press Move there. Its whole stay is then charged to the new importer, and the old one's next invoice credits what it was billed.

**People.** Nobody joins without an invitation, and any admin can demote or disable another. Disabling or demoting someone withdraws their open invitations, and enabling them brings none back. **Accounts that were already accepted stay, and so do invitations from before the app recorded who sent them.** So when someone leaves, look through People for any that you don't know.

## What's proved, and what's only tested
The proofs are about what the server replies and saves, for every call that returns. They trust Stet's store, and its sign-in for who is calling. All that the pages show is only tested, and so are the port's date, races and crashes. Except for moves, it's also only tested that a valid change is accepted and saves what was entered, by comparing the server with plain models (src/*_model.tests).

**What follows is proved, apart from the sentences that say otherwise.** Take anything that it leaves out to be only tested.

**Charges.** A container's charges cover each day of its stay once, and each chargeable day is billed at exactly one step's rate. A free day costs nothing. An excused day costs nothing and advances no step, and excusing more days never raises a bill. The calendar, the steps' totals, the last free day and tomorrow's charge that are sent all agree with that bill. Totals over several containers, counts of days, the step in a badge, and that a list misses no container are only tested.

**Terms.** A date's terms are those last set on or before it, or else the earliest, and nothing changes them once that day is over, if it had any. That a landing or a correction asks for the right date's terms is only tested.

**The plan.** The plan has each of the importer's full containers once, and none goes ahead of one that would cost more on the first day that counts after its turn. No day gets more than the warehouse can empty, and each between today and the last gets all that it can. It names an emptied container first just when that will cost something on the next day that counts, and no other will cost more. Ties in the order, the room that's left today, the list of emptied containers being complete, and the sums of the forecasts are only tested.

**Moves.** A move is accepted just when the container is as the agent saw it, and goes to another importer that has terms for its kind. It keeps its landing and return, gets that importer's terms, and changes no other container or invoice. That its history names the right importers is only tested.

**Invoices.** Once an invoice is issued, what its importer has been billed for each container equals that container's charges through the last day, or nothing if it has been removed or moved away. That includes what the app counts as billed by hand, which may not be what was (see Limits). Only containers that were back by the agent's date, and are on no other importer's invoice, count that way. Each line's amounts add up, an issued invoice never changes, and numbers have no gap or repeat. That an invoice matches its preview, the preview's warning, the names on it, how a line is split among its steps, and the amounts that aren't yet invoiced are only tested.

**Who changes what.** These rules hold for every request that saves, and are checked again on each save.
- Only an agent can change a landing, a return, terms, an excused day, an importer or who works for it, or issue an invoice.
- Only an importer's own people can change its warehouse or mark a container as emptied. Only an admin can change the port's settings.
- Two stays of one container never share a day, and no landing or return is recorded ahead of time.
- Every change to a container, and every day that's counted again, is recorded with who did it, and no such record is changed or removed. That a container's line describes the right change is only tested.

Only an admin can make someone an agent or an admin. Who may demote or disable someone, and that this withdraws their invitations, are only tested. The proofs about overlaps and invoice numbers start from an empty store, and stays that another release saved are only checked when they next change.

**Privacy.** An importer's people can list or open only their own containers and invoices, and get only the history that's saved under their importer. No query tells them anything of a rival's name, warehouse or terms, even by a refusal. That covers the queries that src/privacy.stet lists by hand, which today are all those about importers that they may call. It's only tested that history is saved under the right importer, that a rival's containers don't show in a count or a refusal, that a change's reply gives nothing away, and that people's details stay hidden. An id does hint at when it was made, an invoice's number tells how many came before it, and nothing checks how long a reply takes.

## Limits
- The app doesn't know what was really billed by hand, or to whom. It takes the agent's date, and counts the charges of the containers that the importer has at its first invoice, apart from those that have been on another importer's. **So a container that was billed by hand can still be billed twice or missed** if it's moved before the first invoice of the importer that got that bill. That importer isn't credited, and may be billed again if it gets the container back. The preview names each moved container that will count as billed by hand, with its amount, so check those before you issue it.
- A container that's removed, and then recorded for another importer, is a new one to the app. It can count as billed by hand with no warning, whatever the old one was billed, so use Move instead.
- A "billed by hand" date that was wrong or left out can't be put right later. Nor can a container that an issued invoice has wrongly counted that way.
- A moved container can be on both importers' bills until the old one's next invoice credits it.
- A move isn't refused just because another agent has moved the container there and back in the meantime.
- One importer's people can use up a container's 100 lines of history, and the next importer's then can't mark it as emptied.
- Moving the time zone west can leave a return dated tomorrow. Until that day, the container is neither under Containers nor in Returned's usual range, and its page can disagree with Invoices about what's not yet billed.
- An agent can act as one of an importer's people, by inviting a second address of their own. The history shows only the name that they chose.
- The time to choose an order grows with the square of an importer's containers, from about 0.06 s for 2,000 to 0.5 s for 6,000. The server previews or issues 20,000 lines in about 0.3 s, but a browser takes about 20 s to draw that many.

## Working on it
The tests and `stet run --watch` need Node 22.15 or later.

    stet run --watch       # serves it at http://127.0.0.1:8081, and follows your edits
    stet test --scripts    # runs the tests
    stet prove             # proves the claims
    stet accept            # records the stored types, after they change

| For | Read |
|-|-|
| Charges | share/terms.stet, src/billing.stet and src/calendar.stet |
| Which terms a container gets | src/contract.stet and src/landings.stet |
| Landings, returns and moves | src/landings.stet, src/returns.stet, src/moves.stet and src/stay_checks.stet |
| The plan | src/unloading.stet, src/plans.stet, src/ordering.stet, src/planner.stet and src/empties.stet |
| Invoices | src/invoicing.stet, src/drafting.stet, src/by_hand.stet, src/invoice.stet and src/invoices.stet |
| What's saved, and its rules | src/state.stet, src/container.stet and src/*_rules.stet |
| Who may see what | src/access.stet, src/importer_rows.stet and src/privacy.stet |
| The screens | site/src/, from app.stet |
| The tests' helpers, and the example above | src/firms.tests and src/example.tests |

The page uses Stet's look, data tables, dialogs, toasts, tabs, menus, combobox and icons. The suggested order is a plain numbered list, and not extra/data_table or extra/sortable, since sorting or dragging it would undo the suggestion. An invoice's lines are a plain list too, since a data table draws only a page of rows or those in view, and they all have to print in their order. An agent picks an importer from a plain select, since one port has few enough to scroll through.

## Putting it online
Stet's pages are still experimental, so try each release in the browsers that your importers use.

`stet release --scripts --target x86_64-linux-gnu` proves, tests and builds the server. Ship everything in out/, and run out/main with the settings below. After a release, `stet deploy docker` adds a Dockerfile and out/backup. That command needs Stet's extra tools, which are a separate download.
- HOST=0.0.0.0 serves other machines, and PORT is 8080 by default. HOSTS lists the names that people call it by, separated by commas, such as port.example.com. The server refuses any other, apart from an address or a local name such as localhost.
- STET_BEHIND_PROXY=https says that a proxy in front of it handles TLS. With no proxy, as on a local network, set it to `none`. Passwords and cookies then travel unencrypted.
- DATA is the folder that it saves in, which has to be on a disk that lasts. After the first start, set DATA_THERE=1, so that it won't start empty if that disk is missing. Back it up with `out/backup --from FOLDER --to NEW_FOLDER`, and never with cp.
- ADMIN_EMAIL and ADMIN_PASSWORD add an admin. Use an address that's yours, since its mail can reset the password. If no admin can sign in, a new address adds another.
- SMTP is the mail relay's HOST:PORT, and SMTP_LOGIN is user:password@HOST if it needs a login. MAIL_FROM is the sender's address, and SITE_URL is where a mail's links lead.
