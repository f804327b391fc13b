# Notes

There are three kinds of people. An *importer's person* works for one importer. An *agent* works for the line. An *admin* is an agent who also gives out roles and sets up the port.

## Rules that must always hold

### Who may see and do what
- Importers see only their own containers, warehouse, charges, invoices and terms, earlier terms included. Agents see everyone's.
- Only an agent can add an importer, set its terms, or say who works for it.
- Only an agent can record, correct or remove a landing, record, correct or take back a return, move a container, or excuse a day.
- Only an agent can preview or issue an invoice.
- Only an importer's own people can say how many containers its warehouse empties, or which it has emptied.
- Only an admin can give a role, or change the port's name, time zone or currency.
- No invitation can be accepted after its sender has been disabled or demoted, apart from those sent before the app recorded senders.

### Charges
- Each chargeable day is billed at exactly one step, and each step costs more a day than the one before. A free day costs nothing.
- The landing day and the return day both count. With 5 free days, a container that lands on Monday is free through Friday, and returning it on Saturday costs one day.
- An excused day neither costs money nor advances the steps, and it uses no free day. Excusing one never raises a bill, and reaches containers that are already back.
- Nobody is charged twice for the same container on the same day. But one that was billed to the wrong importer may be billed to the right one before the first is credited.
- A container isn't returned before it lands, and neither is recorded ahead of time.
- The currency can't change once any terms have been set. No amount is shown in any other, even before the page's script has run.

### Which terms apply
- A landing gets the terms in force on its landing date: those last set, for its importer and kind, on or before that date at the port. One from before any were set gets the earliest.
- Once a day is over, later terms never change which terms a landing on that day is given, if the importer had any for its kind by then. So terms that are set after the time zone moves west begin on the date that the port had already reached.
- Setting terms changes no recorded container. An agent can apply the current ones to one.

### The suggested order
- Each day takes first whichever containers will cost most the next day. It looks no further, even where another order would be cheaper, so the plan also shows what taking the oldest first would cost.
- Every container that's still full is in the plan exactly once, and no day is given more than the warehouse can empty.
- "Return this container first" names an emptied container that's still out, if that will cost something on the next day that counts after today, and no other of the importer's will cost more that day. Otherwise it names the first in the order.
- The plan says that a container's free days are the first to end only if none of the importer's that are out, full or emptied, has an earlier last free day, or no free days. Otherwise it just says when they end.

### History
- Every change to a container is in its history, with who made it.
- Only an agent can take a container's history past 100 lines, counting those from every importer that has had it. An importer's people then can't mark or unmark it.
- Every container that has been removed is on the Removed screen, with who did it and when. Only agents can see that.
- Every day that's counted again is on the Closures screen, for everyone, with why it had been excused, who did it and when. Excusing it again doesn't erase that.

### Moving a container to another importer
- A move happens whole or not at all, and changes no other container and no issued invoice.
- It stays the same container, with its number, kind, vessel and dates, whether it's out or returned. It isn't listed as removed, and can be moved again or moved back.
- After every move, even a move back, it isn't marked as emptied, and its whole stay is charged to the new importer, by that importer's terms for its kind and landing date. Those replace any that an agent had applied.
- A move is refused to its present importer, or to one with no terms for its kind. So is one whose landing, return, terms or importer isn't as the agent saw it.
- The old importer's next invoice credits whatever it was billed, and the new importer's next bills it like any other. Either may come first. The credit's line has its number and dates as they were when it left, and no steps, and says that it was moved even if it has been removed since.
- Its page counts as billed only what its present importer was billed.
- Only agents see its whole history and all of its invoices. For them, a move's line has both importers' names as they are now, who moved it and when. An importer's people get their own invoices, and the lines that were written while it was theirs, where the move that brought it says "Moved from another importer".
- A move tells neither importer who the other is, or anything of what the other did or was billed. There's one exception. An importer can work out that another had been invoiced for a container, though never who or how much, when it gets a line despite being back by the "billed by hand" date.

### Invoices, which include credit notes
- Nothing is billed twice or missed. Just after an invoice is issued, all that its importer has been billed for each container, by hand too and less credits, equals that container's charges through the last day. A container that has been removed, or moved to another importer, costs it nothing.
- An issued invoice never changes or disappears. It keeps the names and numbers that it was issued with.
- Numbers run from 1 across the whole port, with no gap or repeat. An importer may tell from them how many others were issued.
- The last day isn't after today, or before that of the importer's previous invoice.
- A container gets a line if its amount isn't zero, or if its number has been corrected since it was last billed, by hand or on a line. An invoice has at least one line.
- An invoice is refused if it would differ from its preview, and one preview makes at most one invoice.
- Issuing changes no container, and an invoice blocks no later change. The next one settles the difference.

### Billing by hand
- Only an importer's first invoice can give a date through which it was billed by hand, and that's no later than the last day. Containers returned by then count as billed, at their charges when it's issued, and get no line on it, apart from those in the next rule.
- A container that another importer's invoice has billed, or counted as billed by hand, never counts as billed by hand, even if that has been credited since. It gets an ordinary line. An invoice has done neither for a container that cost nothing then, so that one can still count as billed by hand to its next importer.
- A preview names each container that has ever been moved and will count as billed by hand, with its amount. The invoice doesn't.
- If all of an importer's charges were billed by hand, its first invoice has no lines, so it's refused and the date isn't saved. They show as not yet invoiced until there's something new to bill, and the agent gives the date then.

## Other rules

### People and importers
- An agent chooses someone's importer when inviting them. Once they've joined, only an admin can change it.
- An invitation belongs to whoever sent it last. Changing the invitee's role or importer doesn't change whose it is.
- Making an admin an agent withdraws all their open invitations, even those that an agent could have sent. Raising a role withdraws none.
- No two importers have the same name, ignoring case, extra spaces and invisible characters. Letters of different alphabets count as different, even if they look alike.

### Days and closures
- A day begins and ends in the port's time zone, wherever the reader is.
- Changing the time zone moves no saved date, so moving it west can leave one ahead of today. A container with such a landing stays in the plan, and costs nothing before that day. Such a return is still billed through its date. If it's an invoice's last day, that importer's next invoice waits for it, and until then what was billed for it shows as a negative amount that's not yet invoiced.
- A closure is excused for every importer. It can begin up to a year before or after today, and be entered up to 31 days at a time.
- A day can't be counted again once it's over 365 days old, since it couldn't then be excused again. If one of several days is refused, they all are.
- Days that were counted again before the app kept a list of them aren't in it.

### Terms
- An importer has separate terms for each kind of container, with up to six steps. A kind can't land until it has some.
- Terms that are set again on the same day replace that day's earlier ones. Those that were saved before terms had dates count as having always been in force.
- Correcting a container's kind gives it that kind's terms for its landing date. Correcting only the date gives it the new date's terms if those differ from the old date's, and otherwise leaves its terms alone.

### Landings and returns
- A container's number has to have the right check digit (ISO 6346).
- A landing can be recorded up to a year late. A batch of landings or returns is saved whole or not at all.
- A container counts as out until its return is recorded. So a stay that was missed, and has a later one after it, is recorded together with its return.
- A container that's recorded by mistake can be removed. If it has been returned, the return is taken back first, unless the container has landed again since. The Removed screen has its number and landing date as they were last corrected.
- Removing a container, taking back its return or applying terms is refused if its landing, return, terms or importer isn't as the agent saw it.

### The plan
- If the next day is excused, the order goes by the next day that counts.
- Of full containers that would cost the same, the one whose charge rises sooner goes first, then the one whose charge rises higher, and then the oldest.
- An emptied container is named ahead of a full one that costs the same, even an older one. Of emptied ones that cost the same, the one that landed first is named.
- Marking a container as emptied takes it out of the order, and doesn't stop the charges. Its line then shows its free days left or its step, and what it will cost on the next day that counts.
- A container uses one of the warehouse's places on the day that it's marked as emptied, or else on the day of its return.
- The forecast takes each container to go back on the day that it's emptied, or else as soon as the port is open.

### Invoices
- An invoice whose total is negative is called a credit note. One for zero is an invoice.
- A preview has no number, date or issuer, so midnight or another importer's invoice doesn't spoil it. It does have the total that will count as billed by hand, and the warning about moved containers, so a change to either does.
- A number that's corrected, and then corrected back before the next invoice, gets no line.
- A removed container's line has its number and dates as they last were, and no steps.
- An invoice that lists a container from before its "billed by hand" date says that the others were billed by hand.
- A container that's recorded or moved, or whose return is recorded, after the first invoice doesn't count as billed by hand, whatever its dates.

### Lists
- A search finds a row by its kind or name as that's shown. Each word may match anywhere in the row, as "20" does in "2027", so Containers and Returned also have a filter by kind. It doesn't read badges, weekdays or currency signs.
- The totals and download under Returned, and the download under Invoices, follow the search and filters. The totals under Containers don't.
- The list of invoices has each importer's name as it was on the invoice.
