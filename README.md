# Return This Container First

A shipping line's portal for its importers. It tracks each container's free days and late charges, and suggests which to unload first.

- **Importers** say how many containers their warehouse can empty on each day of the week. They get the container to return first, a day-by-day order, what it will cost, a calendar of each container's bill, and their invoices.
- **Agents** set each importer's terms, record and correct landings and returns, move a container to the right importer, excuse days when the port was closed, issue invoices, and invite the importers' people. Closures shows everyone who counted an excused day again, and Removed shows agents who removed a container.
- **Admins** are agents who also give out roles, and set the port's time zone and currency. Any admin can demote or disable another.

Nobody joins by themselves, so an agent invites them. Disabling someone, or lowering their role, withdraws all their invitations that haven't been accepted, and enabling them brings none back. **Accounts that were already accepted stay, and so do invitations from before the app recorded who sent them.** So when someone leaves, look through People for any that you don't know.

A container is billed by the terms that were in force on the day it landed, even if it's recorded later. Terms can't be dated ahead or back, so set them on the day that they begin. An agent can still apply the current ones to a single container.

An invoice bills each container's charges through a last day, less all that's been billed for it before. It never changes, so a later closure or correction is settled by the next one, which is a credit note if its total is negative. **If an importer has been billed by hand, say through which date on its first invoice,** since no later one can. Payments, tax and mailing invoices stay outside the app.

If a container was recorded for the wrong importer, press Move on its page. Its whole stay is then charged to the new importer, by that importer's terms for its landing date, and the old importer's next invoice credits what it was billed. Agents see its whole history and all its invoices, and an importer's people see only their own part.

NOTES.md has the rules.

## Limits
- The app doesn't know what was really billed by hand, or to whom. It takes the agent's date, and counts the charges of the containers that the importer has at its first invoice, apart from those that have been on another importer's. **So a container that was billed by hand can still be billed twice or missed** if it's moved before the first invoice of the importer that got that bill. That importer isn't credited, and may be billed again if it gets the container back. The preview names each moved container that will count as billed by hand, with its amount, so check those before you issue it.
- A container that's removed, and then recorded for another importer, is a new one to the app. It can count as billed by hand with no warning, whatever the old one was billed, so use Move instead.
- A "billed by hand" date that was wrong or left out can't be put right later. Nor can a container that an issued invoice has wrongly counted that way.
- A move isn't refused just because another agent has moved the container there and back in the meantime.
- One importer's people can use up a container's 100 lines of history, and the next importer's then can't mark it as emptied.
- Moving the time zone west can leave a return dated tomorrow. Until that day, the container is neither under Containers nor in Returned's usual range, and its page can disagree with Invoices about what's not yet billed.
- An agent can act as one of an importer's people, by inviting a second address of their own. The history shows only the name that they chose.

## Starting it
It's written in Stet, and its tests and `stet run --watch` need Node 22.15 or later.

    ADMIN_EMAIL=you@example.com ADMIN_PASSWORD=a-long-password stet run --watch

Sign in at http://127.0.0.1:8081, and the first screen says how to begin. Invitations go by mail, which `stet run` prints.

    stet test --scripts    # runs the tests
    stet prove             # proves the claims
    stet accept            # records the stored types, after they change

## What's proved, and what isn't
The proofs are about the server's replies and what it saves, for every call that returns. They take the word of Stet's store, and of sign-in for who is calling. Which date it is at the port is only tested, and so is all that the pages show, including the plan's advice and the currency of each amount.

Below, a *query* is a request that reads, and a *mutation* is one that saves. A *stay* runs from a container's landing to its return.

### Charges
Proved:
- A container's charges so far cover each day from its landing through its return, or else today, once. That's the figure in the lists of containers, in the plan and on a container's page, from its saved dates and terms and the saved closures.
- Each chargeable day is billed at exactly one step, at that step's rate, and a free day costs nothing.
- An excused day costs nothing, and the other days are billed as if it weren't on the calendar. Excusing more days never raises a bill.
- A container's calendar has each day of its bill, and ends at its return if it has one. Each line of the bill is one step's days at that step's rate, and the lines add up to the total.
- The last free day and tomorrow's charge that are sent agree with the bill.

Checked on every save, and tested: rates rise from step to step, and a return isn't before its landing.

Only tested: that a list misses no container, the statement's range of dates, totals over several containers, the counts of free and charged days, the step that a list shows, and how far ahead a container's calendar runs.

### Which terms apply
Proved:
- Of an importer's terms for a kind, a date's are those last set on or before it, or else the earliest.
- No mutation changes which terms a day that's over has, if it had any by then, even after a change of time zone. None dates terms back, or past the furthest date that the port has reached. These are checked on every save too.

Only tested (src/terms_model.tests): that a landing or a correction asks for the terms of the right importer, kind and date, when a correction leaves them alone, and that setting terms changes no container. Converting terms that were saved with no date is only tested too.

### The order
Proved, of the plan that's sent:
- It has each of the importer's full containers exactly once, and no other.
- No container goes ahead of one that would cost more on the first day that counts after its turn. What it says a delay would cost is that day's charge.
- Its days are in order, and none is before today.
- No day is given more containers than the warehouse can empty. Every day after today and before the last is given all that it can.
- It names an emptied container to return first just when that will cost something on the next day that counts, and none of the importer's others will cost more. If several qualify, it names the one that landed first.
- What it says each emptied container will cost is that day's charge.

Only tested: that today is given just the room that's left after the containers already emptied, and how ties in the order are broken. The rule for today's room is proved, but not the count that the plan gives it.

One container's forecast is proved to be its bill through the first open day from its turn. The compiler checks that the plan doesn't bill days to come one at a time. Adding up the forecasts is only tested, as are the whole plan's speed and that it lists every emptied container. Choosing the order takes time that grows with the square of an importer's containers: about 0.06 s for 2,000, and 0.5 s for 6,000.

### Moving a container
Proved:
- A move is accepted just when it's to another importer that has terms for the container's kind, and its landing, return, terms and importer are as the agent saw them. A change that has since been undone doesn't stop it.
- The container is then the new importer's, on that importer's terms for its kind and landing date. It has the same landing and return, and isn't marked as emptied.
- A move changes no other container and no invoice, and one that's refused changes nothing.

Only tested (src/moves.tests and src/moved_invoices.tests): that the history names the right two importers, that an agent gets every line and every invoice, two agents at once, and crashes.

### Invoices
Proved, of every invoice as it's issued:
- The app bills its importer for nothing twice, and misses nothing. For each container, that importer's invoices less credits, plus what counts as billed by hand, equal the charges through the last day. A container that has been removed or moved away costs it nothing.
- Each line's steps add up to those charges. It says rightly what was billed before, and its amount is the difference.
- If the container is still the importer's, its line has its saved number and dates. Otherwise the line says "removed" if it was removed from this importer, and "moved" if it wasn't.
- A container that another importer's invoice has billed, or counted as billed by hand, doesn't count as billed by hand, even if that has been credited since.
- Of the rest, only those that were returned by the agent's date count as billed by hand, and none of those has a line. Only an importer's first invoice has such a date, and it's no later than the last day.
- It has a line, and its last day isn't before that of the importer's previous invoice.
- Issuing changes no container.

These go by what the app counts as billed by hand, which may not be what was (see Limits). A moved container is also on both importers' bills until the old one's next invoice credits it.

Proved for every mutation, and also checked on every save:
- Only an agent can issue an invoice. It records their id and that day's date, and its last day isn't after that.
- An issued invoice never changes or disappears.
- Each takes the next number. From an empty store, that leaves no gap or repeat.

Also proved: the total that's sent for an invoice is that of its saved lines, and what a container's page is sent as billed is the sum of its present importer's invoices.

Only tested (src/invoicing.tests, src/new_invoice.tests, src/moved_invoices.tests and src/port_model.tests): that a valid invoice is accepted, that one which differs from its preview isn't, the preview's warning about moved containers, two agents at once and repeated requests, which containers get a line for zero, former numbers, a removed or moved container's number and dates, the names, the order of the lines, how a line's charges are split among its steps, the amounts that aren't yet invoiced, and that a list misses no invoice. A preview is compared by its SHA-256 digest. The server previews or issues 20,000 lines in about 0.3 s, but a browser takes about 20 s to draw that many.

### What's saved
Proved for every mutation, and also checked on every save:
- Two stays with the same number never share a day, so no date is on two of its bills. The proof starts from an empty store. It doesn't cover rows that another release saved, which are checked when they next change.
- No landing or return is given a date after today. Moving the time zone west can still put a saved date ahead of today.
- Every change to a container adds a line to its history, with who made it, and no line is changed or removed. That the line has the right change and time is only tested, as is the list of removed containers that's made from those lines.
- Every day that's counted again is recorded, with why it had been excused, who did it and when, and no such record is changed or removed. Listing them is only tested.
- No day that's over 365 days old is counted again.
- Only an agent can take a container's history past 100 lines.
- Only an agent can record, correct or take back a return, move a container, or change a landing, terms, an excused day, an importer, or who works for it.
- Only an importer's own people can change its warehouse, or mark a container as emptied. Only they can clear that mark, except that a move always does.
- Only an agent can change who is recorded as an invitation's sender, and can name only themselves.
- Only an admin can change the port's settings. Nobody can change the currency once there are terms.

Also proved: no mutation lets anyone but an admin make someone an agent or an admin.

Checked on every save, and tested: only an agent can set someone else's name.

Only tested: that valid requests are accepted and save what was entered (src/port_model.tests), that an agent can put a mistaken stay right (src/mistakes.tests), that a number is saved in one spelling however it's typed, that importers' names differ, who may move, demote or disable someone, that this withdraws their invitations (src/people_model.tests), people acting at once, lost replies and crashes.

### Privacy
Proved:
- An importer's records open for its own people and for agents, and for nobody else.
- Every container that's listed, planned or opened is one that the caller may see. So is every invoice that's listed or opened.
- On a container's page, an importer's people get only their own invoices, and only the lines of history from when it was theirs. A move's line has no importer's name for them. This goes by the importer that each line is saved under, and saving it under the right one is only tested.
- An importer's people learn nothing of a rival's name, warehouse or terms, earlier ones included, from a query's reply or its refusal. This covers the queries that src/privacy.stet lists by hand, which today are all those about importers that they may call.

Checked by the compiler: the tables of importers' names, terms, warehouses, containers, history and invoices, with their keys and indexes, can only be reached through src/importer_rows.stet. Each read there takes an agent, or an importer that has been opened for the caller, apart from three that only src/access.stet may call.

Only tested: that a rival's containers and invoices don't show in a count, an order or the wording of a refusal, that a moved container's line on an invoice tells nothing of what happened after it left, that only agents get the list of removed containers, a preview or the amounts that aren't yet invoiced, that a mutation's reply gives nothing away, and that people's names, addresses and employers stay hidden. An id does hint at when it was made, an invoice's number tells how many came before it, and nothing checks how long a reply takes.

## Finding your way
| For | Read |
|-|-|
| Charges | share/terms.stet, src/billing.stet and src/calendar.stet |
| Which terms a container gets | src/contract.stet and src/landings.stet |
| Moving a container | src/landings.stet, and `Held.history` in src/access.stet |
| The order | src/warehouse.stet, src/planner.stet and src/unloading.stet |
| Invoices | src/invoice.stet, src/drafting.stet, src/invoicing.stet and src/invoices.stet |
| What's saved, and its rules | src/state.stet, src/container.stet and src/*_rules.stet |
| Who may see what | src/access.stet, src/importer_rows.stet and src/privacy.stet |
| The screens | site/src/, from app.stet |

The page uses Stet's look, data tables, dialogs, toasts, tabs, menus, combobox and icons. The suggested order is a plain numbered list, and not extra/data_table or extra/sortable, since sorting or dragging it would undo the suggestion. An invoice's lines are a plain list too, since a data table draws only a page of rows or those in view, and they all have to print in their order. An agent picks an importer from a plain select, since one port has few enough to scroll through.

## Putting it online
Stet's pages are experimental, and `stet doc KNOWN.pages` lists their known bugs.

For a hosting service, run `stet release --verify --target x86_64-linux-gnu` and then `stet deploy docker`, which adds a Dockerfile and out/backup. Ship everything in out/, and give it these settings. `stet doc DEPLOY BACKUPS` has the rest.
- HOST=0.0.0.0 serves other machines, and PORT is 8080 by default. HOSTS lists the names that people call it by, separated by commas, such as notes.example.com or a router's nas.lan or nas.fritz.box. The server refuses any other, apart from an address or a local name such as localhost.
- STET_BEHIND_PROXY=https says that a proxy in front of it handles TLS. With no proxy, as on a local network, set it to `none`. Passwords and cookies then travel unencrypted.
- DATA is the folder that it saves in, which has to be on a disk that lasts. After the first start, set DATA_THERE=1, so that it won't start empty if that disk is missing. Back it up with `out/backup --from FOLDER --to NEW_FOLDER`, and never with cp.
- ADMIN_EMAIL and ADMIN_PASSWORD add an admin. Use an address that's yours, since its mail can reset the password. If no admin can sign in, a new address adds another.
- SMTP is the mail relay's HOST:PORT, and SMTP_LOGIN is user:password@HOST if it needs a login. MAIL_FROM is the sender's address, and SITE_URL is where a mail's links lead.
