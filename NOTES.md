# Notes

## Open questions
The tickets are silent on these. Each says what the app does until the owner decides.

1. **May an importer tell that a moved container had been invoiced to another?** A move is meant to tell it nothing of what the other was billed. But such a container gets a line on its first invoice even if it was back by the "billed by hand" date, so it can work that much out. The app gives the line, as the ticket asks, and never says who was billed or how much.
2. **Has an invoice billed a container that cost nothing then?** The app takes it that it hasn't, and hasn't counted it as billed by hand either, since it saved no amount for it. So if that container is moved and costs the next importer something, it can count as billed by hand there, with the preview's warning.

## Rules that must always hold
There are three kinds of people. An *importer's person* works for one importer. An *agent* works for the line. An *admin* is an agent who also gives out roles and sets up the port.

Who may see and do what
- Importers see only their own containers, warehouse, charges, invoices and terms, earlier terms included. Agents see everyone's.
- A move tells neither importer who the other is, or anything of what the other did or was billed, apart from what the first open question says.
- Only agents see a moved container's whole history, both importers' names and all of its invoices. An importer's people get their own invoices, and the lines that were written while it was theirs. The move that brought it says "Moved from another importer".
- Only an agent can record a return, correct it, or take it back.
- Only an agent can add an importer, set its terms, record or correct a landing, move a container, or excuse a day.
- Only an agent can say which importer someone works for.
- Only an agent can preview or issue an invoice.
- Only an importer's own people can say how many containers its warehouse empties, or which it has emptied. A move clears that mark, so the new importer starts with a full container.
- Only an admin can give a role, or change the port's name, time zone or currency.
- No invitation can be accepted after its sender has been disabled or demoted, apart from those sent before the app recorded senders.

Charges
- Each chargeable day is billed at exactly one step.
- The landing day and the return day both count. With 5 free days, a container that lands on Monday is free through Friday, and returning it on Saturday costs one day.
- A free day costs nothing.
- An excused day neither costs money nor advances the steps, and it uses no free day.
- Excusing a past day changes the charges of a container that's already back.
- Excusing a day never raises a bill.
- Each step costs more a day than the one before.
- Nobody is charged twice for the same container on the same day. But one that was billed to the wrong importer may be billed to the right one before the first is credited.
- A container isn't returned before it lands, and neither is recorded ahead of time.
- Every change to a container is in its history, with who made it.
- Every container that has been removed is on the Removed screen, with who did it and when. Only agents can see that.
- Every day that's counted again is on the Closures screen, for everyone, with why it had been excused, who did it and when. Excusing it again doesn't erase that.
- Only an agent can take a container's history past 100 lines. An importer's people then can't mark or unmark it.
- The currency can't change once any terms have been set.
- No amount is shown in any currency but the port's, even before the page's script has run.

Which terms apply
- A landing gets the terms in force on its landing date: those last set, for its importer and kind, on or before that date at the port. One from before any were set gets the earliest.
- Once a day is over, later terms never change which terms a landing on that day is given, if the importer had any for its kind by then.
- Terms that are set after the time zone moves west begin on the date that the port had already reached. A landing on the repeated day gets that day's old terms.
- Setting terms changes no recorded container. An agent can apply the current ones to one.

Moving a container to another importer
- A move happens whole or not at all, and changes no other container and no issued invoice.
- It stays the same container, with its number, kind, vessel and dates, whether it's out or returned. It isn't listed as removed, and can be moved again or moved back.
- Its whole stay is charged to the new importer, by that importer's terms for its kind and landing date. If there are none for that kind, the move is refused.
- A move to its present importer is refused. So is one whose landing, return, terms or importer isn't as the agent saw it.
- Its history gains a line, in which agents see both importers' names, who moved it and when.
- The old importer's next invoice credits whatever it was billed, on a line that says it was moved. The new importer's next bills it like any other. Either may come first.
- Its page counts as billed only what its present importer was billed.

Invoices, which include credit notes
- Nothing is billed twice or missed. Just after an invoice is issued, all that its importer has been billed for each container, by hand too and less credits, equals that container's charges through the last day. A container that has been removed, or moved to another importer, costs it nothing.
- An issued invoice never changes or disappears. It keeps the names and numbers that it was issued with.
- Numbers run from 1 across the whole port, with no gap or repeat. An importer may tell from them how many others were issued.
- The last day isn't after today, or before that of the importer's previous invoice.
- A container gets a line if its amount isn't zero, or if its number has been corrected since its last line. An invoice has at least one line.
- Correcting the number of a container that was billed anything by hand gives it a line too.
- Only an importer's first invoice can give a date through which it was billed by hand, and that's no later than the last day. Containers returned by then count as billed, at their charges when it's issued, and get no line on it, apart from those in the next rule.
- A container that another importer's invoice has billed, or counted as billed by hand, never counts as billed by hand, even if that has been credited since. It gets an ordinary line.
- A preview names each container that has ever been moved and will count as billed by hand, with its amount. The invoice doesn't.
- If all of an importer's charges were billed by hand, its first invoice has no lines, so it's refused and the date isn't saved. They show as not yet invoiced until there's something new to bill, and the agent gives the date then.
- An invoice is refused if it would differ from its preview, and one preview makes at most one invoice.
- Issuing changes no container, and an invoice blocks no later change. The next one settles the difference.

The suggested order
- Each day takes first whichever containers will cost most the next day. It looks no further, even where another order would be cheaper, so the plan also shows what taking the oldest first would cost.
- No day is given more containers than the warehouse can empty.
- Every container that's still full is in the plan exactly once.
- "Return this container first" names an emptied container that's still out, if that will cost something on the next day that counts after today, and no other of the importer's will cost more that day. Otherwise it names the first in the order.
- The plan says that a container's free days are the first to end only if none of the importer's that are out, full or emptied, has an earlier last free day, or no free days. Otherwise it just says when they end.

## Other rules
- Nobody joins by themselves. An agent invites them.
- An invitation that was sent again belongs to whoever sent it last. Changing the invitee's role or importer doesn't change whose it is.
- Making an admin an agent withdraws all their open invitations, even those that an agent could have sent. Raising a role withdraws none.
- A day begins and ends in the port's time zone, wherever the reader is.
- Changing the time zone moves no saved date. If that leaves a landing ahead of today, the container stays in the plan, and costs nothing before that day. A return that's left ahead of today is still billed through its date.
- An importer has separate terms for each kind of container, and a kind can't land until it has some.
- Terms have up to six steps.
- Terms that are set again on the same day replace that day's earlier ones.
- Terms that were saved before terms had dates count as having always been in force.
- An agent chooses someone's importer when inviting them. Once they've joined, only an admin can move them.
- No two importers have the same name, ignoring case, extra spaces and invisible characters. Letters of different alphabets count as different, even if they look alike.
- A container's number has to have the right check digit (ISO 6346).
- Saved stays aren't checked for overlaps at start-up, but only when they next change. The privacy claim in src/main.stet gets no new exception for that.
- A landing can be recorded up to a year late. A batch of landings or returns is saved whole or not at all.
- A container counts as out until its return is recorded. So a stay that was missed, and has a later one after it, is recorded together with its return.
- Correcting a container's kind gives it that kind's terms for its landing date. Correcting only the date gives it the new date's terms if those differ from the old date's, and otherwise leaves its terms alone.
- A container that's recorded by mistake can be removed. If it has been returned, the return is taken back first, unless the container has landed again since. The list of removed containers has its number and landing date as they were last corrected.
- A container that's moved back gets its landing date's terms, even if an agent had applied others, and isn't marked as emptied again.
- If a container has another importer than the agent saw, removing it, taking back its return or applying terms is refused, as after any other change.
- A move's line in the history has the importers' names as they are now. The limit of 100 lines counts those from every importer.
- A closure is excused for every importer. It can begin up to a year before or after today, and be entered up to 31 days at a time.
- A day can't be counted again once it's over 365 days old, since it couldn't then be excused again. If one of several days is refused, they all are.
- Days that were counted again before the app kept that list aren't in it.
- If the next day is excused, the order goes by the next day that counts.
- Of containers that would cost the same, the one whose charge rises sooner goes first, then the one whose charge rises higher, and then the oldest.
- An emptied container is named ahead of a full one that costs the same, even an older one. Of emptied ones that cost the same, the one that landed first is named.
- Each emptied container's line shows its free days left or its step, and what it will cost on the next day that counts.
- The forecast takes each container to go back on the day that it's emptied, or else as soon as the port is open.
- Marking a container as emptied takes it out of the order, and uses one of that day's places. It doesn't stop the charges.
- A container that's returned today without being marked uses one of today's places too.
- Until an importer says what its warehouse can empty, the plan assumes one container each weekday.
- An invoice whose total is negative is called a credit note. One for zero is an invoice.
- A preview has no number, date or issuer, so midnight or another importer's invoice doesn't spoil it. It does have the total that will count as billed by hand, and the warning about moved containers, so a change to either does.
- An invoice that lists a container from before its "billed by hand" date says that the others were billed by hand.
- A number that's corrected, and then corrected back before the next invoice, gets no line.
- A removed container's line has its number and dates as they last were, and no steps.
- A moved container's line has its number and dates as they were when it left, and no steps. It says that it was moved even if it has been removed since.
- A container that's recorded or moved, or whose return is recorded, after the first invoice doesn't count as billed by hand, whatever its dates.
- If moving the time zone west puts an invoice's last day ahead of today, that importer's next invoice waits for that day. Until then, what was billed for it shows as a negative amount that's not yet invoiced.
- A search finds a row by its kind or name as that's shown. Each word may match anywhere in the row, as "20" does in "2027", so Containers and Returned also have a filter by kind. It doesn't read badges, weekdays or currency signs.
- Returned's totals and download follow its search and filters. The totals under Containers don't.
- The list of invoices has each importer's name as it was on the invoice. Its download follows the search and the filter.
