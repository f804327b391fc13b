# Reviews

## January 8, 2027, after "Move a container to the right importer"
One small bug, in the plan's advice. Nothing that I tried lost data or showed one importer another's records. Amounts only went wrong in the gaps that are listed for the owner below.

### What I tried
- **On the built server:** 4,000 random landings, moves, returns, corrections, removals, closures and invoices for three importers, with four kills. After each invoice, what had been billed matched a ledger that I worked out separately. Also 40 races of two moves and two issues, a rival's and a visitor's calls, invitations over someone else's account, odd names and numbers, extreme dates, and a change of time zone.
- **At size:** 60,000 containers for one importer, one invoice for them all, and 2,000 returns at once. No call took a second.
- **On the page, in scenes:** a move after the agent's own changes and after another's, a lost reply, pages left open past midnight, oddly typed rates, and changing the importer on a new invoice.
- **In Chromium:** a moved container's page, a phone's width, printing, and both downloads with names that look like formulas. An invoice of 2,000 lines opens in 2 s, and one of 18,000 in about 20 s.

### Bug: the plan names the wrong container as the first whose free days end
- **Input.** It's Friday, January 8, and the importer has 7 free days and then $100 a day. X landed on January 3, and Y today. Its clerk marks X as emptied, and opens the plan.
- **Right answer.** X's free days are the first to end, on Saturday, January 9, and it costs $100 a day from Sunday. NOTES.md lets the plan name Y, since X costs nothing tomorrow. But what it says about Y has to be true.
- **What it did.** Under "Return this container first" it names Y, and says "Empty it on Mon, Jan 11. Its free days are the first to end, on Thu, Jan 14." X's line says only "$0.00 if out Sat, Jan 9", and "Still to come, on this plan" is $0.00. A clerk who takes it that nothing is charged before January 15, and returns X on Monday, pays $200.

### For the owner to decide
README.md or NOTES.md names each of these gaps, and I saw each on the built server. The worst is first. The terms are those in the ticket, by which container A costs Acme $400 or Bolt $100.

1. **Moving a container that was billed by hand can miss a bill, or make one twice** (NOTES.md's second open question). Acme was billed by hand for A, which is moved to Bolt. Each importer's first invoice gives a "billed by hand" date that covers A's return.
   - Acme is never credited its $400, and Bolt is never billed its $100, though A's page shows that as billed. If Acme's first invoice came before the move, Acme is credited, but Bolt still isn't billed.
   - If A is moved back after both first invoices, Acme is billed $400 a second time, and Bolt gets a credit note for $100 that it was never asked for.
   - NOTES.md says to issue both first invoices before the move, but that can't always be done. If an importer has no charges yet, or only ones that were billed by hand, its invoice is refused with "There's nothing to invoice." Neither the Move form nor the preview warns of this.
2. **A first invoice that leaves out the "billed by hand" date can't be put right.** It bills A again, and a later invoice that gives the date is refused.
3. **The server accepts a move after another agent has moved the container there and back.** The ticket refuses one whose importer "has changed since the agent saw it", while NOTES.md only asks that it's the same now. A page that has followed both moves does refuse it, so this takes a page that's behind, or a late request.
4. **One importer can use up the history that the next one needs.** Acme's clerk marks and unmarks a container 98 times, and it's moved to Bolt. Bolt's clerk sees one line of history, but can never mark it as emptied: it "has been changed too many times".
5. **Moving the time zone west can hide a container until the next day.** One whose return is then dated tomorrow is neither under Containers nor in Returned's usual range. If it had been invoiced, its page shows $0 not yet billed, while Invoices shows -$200 for its importer.
6. **An agent can act as one of an importer's people,** by inviting a second address of their own under any name. That account marked a container as emptied, and the history shows only the name that the agent chose.

## January 8, 2027, a second look
Two small bugs, both in what the page shows. Nothing that I tried lost data, saved a wrong amount or showed one importer another's records. I looked where the review above didn't. The code hasn't changed since, so its bug and its six gaps are still open.

### What I tried
All of this was on the built server.
- **The plan's parts that are only tested:** 600 plans, with random terms, closures, warehouses, marks and returns. The order, its ties, today's room, both forecasts and the totals under Importers matched a day-by-day model that I wrote separately.
- **Upgrades and damage:** data saved by two earlier releases (4460ef3 and 8f5e651), which I then moved and invoiced. The server refuses to start on a later release's data, on a folder that's in use, and on a journal that's cut short or has a flipped bit.
- **Accounts and mail:** invitations that were repeated, withdrawn or disabled, odd addresses, and a changed password. An invitation still arrived after a relay that was down, a kill, and a refused and a hanging address ahead of it.
- **In Chromium:** two people editing the same terms, landing or warehouse, six steps, a double click on "Mark emptied", Back during a confirmation and after signing out, and a clerk who's moved or disabled with a page open. Also five languages and time zones, the tables' searches, and markup in names and rivals' addresses on screens that the server draws.
- **At size:** a plan of 2,000 containers opens in Chromium in 2.5 s, and marking one takes 1 s. With 6,000, that's 6 s and 3 s.

### Bug 1: searching for a container's kind finds nothing, for three of the four kinds
- **Input.** Four containers have come back, one of each kind, and each cost $300. Their rows under Returned say "20 ft dry", "40 ft dry", "Reefer" and "Open top or flat rack". An agent types "40 ft dry" in Search.
- **Right answer.** The 40 ft container, with total charges of $300. Those words are in its row, the search does cover kinds, and the screen has no other way to choose one.
- **What it did.** It lists none, and says "Containers 0" and "Total charges $0.00". So do "20 ft", "Open top" and "flat rack". "Reefer" works, which makes those zeros easy to believe. The open top is found by "special", which the page never shows. The search under Containers does the same.
- **Likewise under Invoices,** where the rows say "Invoice 1" and "Credit note 2". Searching for "Invoice 1", "Credit note" or "credit" finds nothing.

### Bug 2: an invoice is first drawn in dollars, whatever the port's currency
- **Input.** The port's currency is INR, and invoice 1 bills Acme ₹600. Acme's clerk loads /invoices/1 in a browser that's set to American English.
- **Right answer.** "Total ₹600.00" from the start, or nothing until that can be shown.
- **What it did.** It shows the whole invoice in dollars, down to "Total $600.00", until the page's script has run. That's only a flicker if the script is cached, but it lasted 2 s on a 400 kbit/s line with an empty cache. If scripts are off or fail to load, it stays in dollars, with no warning. A browser set to Indian English showed dollars only with scripts off. The server draws Containers in dollars too, which I saw with EUR.

### For the owner to decide
1. **Disabling an admin doesn't end the invitations that they sent.** Eve, an admin, invites a second address of her own as an admin, and is then disabled. Her link still works, and she signs in as an admin, who may disable any other. People lists that invitation, but doesn't say who sent it. README.md says that who may disable someone is only tested, and is silent on this.
