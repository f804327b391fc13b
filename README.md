# Return This Container First

A shipping line's portal for its importers. It tracks each container's free days and late charges, and suggests which to unload first.

- **Importers** say how many containers their warehouse can empty on each day of the week. They get a day-by-day order, what it will cost, and a calendar of each container's bill.
- **Agents** set each importer's terms, record landings and returns, excuse days when the port was closed, and invite the importers' people.
- **Admins** are agents who also give out roles, and set the port's time zone and currency. Any admin can demote or disable another.

NOTES.md has the rules, and the questions that the brief left open.

## Starting it
It's written in Stet, and its tests and `stet run --watch` need Node 22.15 or later.

    ADMIN_EMAIL=you@example.com ADMIN_PASSWORD=a-long-password stet run --watch

Sign in at http://127.0.0.1:8081, and the first screen says how to begin. Invitations go by mail, which `stet run` prints.

    stet test --scripts    # runs the tests
    stet prove             # proves the claims
    stet accept            # records the stored types, after they change

## What's proved, and what isn't
Proved, for every input:
- Each chargeable day is billed at exactly one step, at that step's rate, and a free day costs nothing.
- An excused day costs nothing, and the other days are billed as if it weren't on the calendar. Excusing more days never raises a bill.
- The order has each container that it's given exactly once, and takes none ahead of one that would cost more on the next day that counts.
- No day is given more containers than the warehouse can empty.
- An importer's records open for its own people and for agents, and for nobody else. The compiler checks that a query has no other way into its terms, warehouse, containers or history. That leaves out importers' names, and the indexes of container numbers and return dates.
- No mutation lets anyone but an agent record or take back a return, or change a landing, terms, an excused day, an importer, or who works for it.
- No mutation lets anyone but an importer's own people change its warehouse, or anyone but an admin change the port's settings. None changes the currency once there are terms.

Checked on every save, and tested:
- Rates rise from step to step.
- Two stays of one container never share a day, a return isn't before its landing, and neither is in the future.
- Only an importer's own people mark a container as emptied.
- Every change to a container goes into a history that's never rewritten.

Only tested:
- What the proved functions are given: today's date, the dates of a stay, the excused days, which containers are full, how many were emptied today, and which day of its terms a container will have reached in the plan.
- That the plan uses the earliest free places, how it breaks ties, and its forecast.
- That no reply tells an importer about another, as by a name, a count or a refusal. An id does hint at when it was made.
- Who may give a role, people acting at once, lost replies and crashes, and all that the pages show.

## Finding your way
| For | Read |
|-|-|
| Charges | share/terms.stet, src/billing.stet and src/calendar.stet |
| The order | src/warehouse.stet, src/planner.stet and src/unloading.stet |
| What's saved, and its rules | src/state.stet, src/container.stet and src/container_rules.stet |
| Who may see what | src/access.stet |
| The screens | site/src/, from app.stet |

The page uses Stet's look, data tables, dialogs, toasts, tabs, menus, combobox and icons. The suggested order is a plain numbered list, and not extra/data_table or extra/sortable, since sorting or dragging it would undo the suggestion. An agent picks an importer from a plain select, since one port has few enough to scroll through.

## Putting it online
Stet's pages are experimental, and `stet doc KNOWN.pages` lists their known bugs.

For a hosting service, run `stet release --verify --target x86_64-linux-gnu` and then `stet deploy docker`, which adds a Dockerfile and out/backup. Ship everything in out/, and give it these settings. `stet doc DEPLOY BACKUPS` has the rest.
- HOST=0.0.0.0 serves other machines, and PORT is 8080 by default. HOSTS lists the names that people call it by, separated by commas, such as notes.example.com or a router's nas.lan or nas.fritz.box. The server refuses any other, apart from an address or a local name such as localhost.
- STET_BEHIND_PROXY=https says that a proxy in front of it handles TLS. With no proxy, as on a local network, set it to `none`. Passwords and cookies then travel unencrypted.
- DATA is the folder that it saves in, which has to be on a disk that lasts. After the first start, set DATA_THERE=1, so that it won't start empty if that disk is missing. Back it up with `out/backup --from FOLDER --to NEW_FOLDER`, and never with cp.
- ADMIN_EMAIL and ADMIN_PASSWORD add an admin. Use an address that's yours, since its mail can reset the password. If no admin can sign in, a new address adds another.
- SMTP is the mail relay's HOST:PORT, and SMTP_LOGIN is user:password@HOST if it needs a login. MAIL_FROM is the sender's address, and SITE_URL is where a mail's links lead.
