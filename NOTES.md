# Notes

## Open questions
- **Should a broadcaster that an older release listed twice be marked?** Denmark's "TV 2" and the same with two spaces both stay, and both read "TV 2 (Denmark)", which falls short of rule 17. For now nothing points the pair out, and a producer has to rename or remove one. No new pair can be made.

## Decided by the owner
- **Liaisons keep the live line-up,** since they need today's fee when they talk to a broadcaster. Who remains gives bounds on a ceiling, and a liaison who records false answers can move the fees and narrow those. In the tests' contest, sixteen tries put another's ceiling of 140,000 between 133,333 and 150,000. A reply is also a little slower when there are more rounds, by about 0.1 ms for forty. The owner accepts both. Rule 14 is the exact limit apart from timing, and each false answer stays in a history, with its author's address.
- **A broadcaster that's priced out is short of its share if it joined those who remain,** rounded up. That's the whole cost if nobody remains. Its fee in the round that it left depends on others' ceilings, so showing that to its liaison would break rules 13 and 14. A preview still has each round's own figures.
- **A producer sees every ceiling,** since previews would give them away anyway.
- **A producer records an answer only as that broadcaster's liaison,** which they can make themselves.
- **Those who have confirmed or are wavering share the cost.** One that hasn't answered isn't counted on.
- **A broadcaster can't take part without naming a ceiling.** Taking a blank for "no limit" would hide the very departures that the app is there to show.
- **One odd euro may price a broadcaster out,** and start a chain, though another could have paid it. Every share is rounded down, and the euros left over go to the largest fractions. In a tie, the broadcaster that was added first pays. Giving it to one who can pay would make the fees depend on ceilings, against rule 14.
- **Nobody may take a colleague's name, and only an address is sure** (rules 15 and 16). The app doesn't try to catch lookalikes.
- **Namesakes are shown with their countries** (rule 17).
- **A full history still takes a withdrawal** (rule 18).
- **A liaison's spreadsheet has only their own broadcasters' invoices,** so those for the whole contest need a producer's download. An invoice that's less than its fee is that broadcaster's ceiling, which rules 10 and 14 keep from other liaisons.
- **Tried grants stay out of a preview's link,** though its leavers, cost and weights are in it. A raise gives a ceiling away, and an address is kept in the browser's history. So a link or a reload drops them, and the page asks before they're lost, even if it can't list them just then.

## Rules that always hold
### Fees
1. Fees are whole amounts, and they add up to the cost whenever anyone remains.
2. Each fee is less than one euro from the broadcaster's exact share by weight.
3. Nobody pays less than a broadcaster with a smaller weight.
4. Each round removes everyone who is over their ceiling, together, and nobody else. A broadcaster is over it only when its fee is more than its ceiling plus its grant.
5. For everyone who remains, what it pays and what the fund pays add up to its fee. It pays up to its ceiling, and the fund pays the rest, which is within its grant. The fund pays nothing for anyone else.

### Previews
6. A preview never changes a recorded answer.
7. A preview shows just what would happen if those withdrawals were recorded, and its cost, weights and tried grants were saved.

### Who may see and do what
8. Only people whom a producer has invited can see anything.
9. Everyone on the team sees the cost, the weights, each broadcaster's answer, who remains and their fees.
10. A liaison sees ceilings, notes, histories, grants and how a fee is split only for their own broadcasters, and can't tell whether another has a grant. A producer sees them all.
11. Only a broadcaster's liaison records its answer, and in their own name.
12. A recorded answer is never rewritten. A new one is added after it, and they go only if the broadcaster is removed.
13. Only a producer sets the cost, the weights, the fund and the grants, changes the list of broadcasters, chooses their liaisons, manages the team, or sees the rounds, the previews, or the fund and its totals.
14. What a liaison is sent about the contest, refusals included, depends only on its terms, the team's names, the list of broadcasters, each one's current answer, who remains, and the histories and grants of the broadcasters that are theirs now. So others' ceilings and grants reach them only through who remains, and others' notes and earlier answers, the fund and its totals not at all. That goes for a former liaison and a demoted producer too.
15. Nobody changes their name to one that someone else on the team has, even someone who is invited or disabled. Names are compared as broadcasters' are. A producer may still invite two people of one name.
16. A producer can always tell which account recorded an answer, by the email address beside its author's current name. A liaison is never sent a colleague's address, even if they were once a producer.

### Namesakes
17. Two broadcasters of the same name can be told apart on every screen. Whatever their answers, each is shown as "RTS (Serbia)" wherever its country isn't beside it. Other names stay bare, and so do the spreadsheet's. For a pair from one country, see the open question.

### Withdrawals
18. A broadcaster's liaison can always record its withdrawal, and no earlier answer is lost by it. A history is full at 1,000 answers, so that one account can't fill the server. It then takes Declined, unless that's its answer already, and no other change. So it can grow by one answer and no more.

### The support fund
19. The grants never add up to more than the fund, even when producers act at once. A change that would break that is refused, saying by how much, and that includes lowering the fund.
20. A grant stays promised whatever its broadcaster answers, until it's changed or the broadcaster is removed. Changing the fund or a grant adds nothing to a history.
21. Saving the fund or a grant is refused if someone has changed that amount since the producer saw it. No first press of "Save these grants" replaces a colleague's change to a grant that's being tried. It saves all the tried grants or none, and no leaver, cost or weight.
22. When a preview newly prices anyone out, it offers the smallest raises with which everyone who remains today, except the leavers, would stay. It raises only their grants, even if helping someone who is already priced out would be cheaper.

### The spreadsheet
23. A broadcaster's invoice and what the fund pays add up to its fee.
24. The sheet's amounts are those that the broadcasters' screens show to whoever downloads it. So a liaison's has the invoice and the fund's part for their own broadcasters, and those two cells are empty for all the others, whether or not they draw on the fund.
25. Each total is the sum of the amounts above it. So a liaison's totals of the invoices and the fund's parts cover only their own broadcasters, and are 0 if none of those remains.

### Invitations
26. Nobody joins on an invitation from someone who is no longer an active producer. Disabling or demoting a producer also disables everyone who hasn't accepted and whose latest invitation came from them, whatever the role. That leaves out invitations from before senders were recorded.

### Previews that are out of date
27. A preview never passes off one choice's figures as another's. Its heading describes the figures under it. While the latest leavers, cost, weights or tried grants haven't been worked out, the result says that it's out of date, and so do the two counts on a phone.

## Other rules
- The fund is money outside the cost. It and each grant are whole euros, and start at 0, in a contest from before there was a fund too.
- Margins, shortfalls, each waverer's followers and the suggested cut all count grants. Wherever a margin counts a grant, the grant is shown too.
- A preview uses the saved grants, apart from any that are tried. Those may exceed the fund, and the preview then says by how much. "Today" in a preview always means the saved grants, and so do the counts of followers.
- A raise covers a broadcaster's highest fee in any round, which an odd euro can make one more than its last.
- A tried grant stays tried if its broadcaster is a leaver or has since declined, so it counts as promised and is saved with the rest. It's dropped if the broadcaster is removed.
- If the page hadn't heard of a colleague's change when that grant was first tried, "Save these grants" is stopped once, whatever happened in between. The page then shows the new saved amount, and a second press saves. A press that never reaches the server doesn't count. An amount that was changed and changed back counts as unchanged.
- One server runs one contest, and its amounts are euros, up to 1,000,000,000.
- There are four sizes, and each has a whole weight from 1 to 1,000.
- Being priced out is worked out afresh from the answers, and is never recorded. A broadcaster is back as soon as the numbers allow it.
- A broadcaster's history goes with it to a new liaison, and the old one can no longer see it.
- Removing a broadcaster is refused if anything has been recorded for it since the producer looked. They can then press again.
- The list holds up to 200 broadcasters, and none can be given another's name and country. A pair that an older release let in stays, and both are charged, until a producer renames or removes one. Their answers, sizes and liaisons can be changed meanwhile.
- A preview starts again from the first round, as the real line-up would, so its rounds also show those who are already priced out.
- A preview that's out of date keeps its last result, and catches up once the server can be reached. If only other people's changes are missing, there's just the usual notice.
- Where a preview is one column, as on a phone, how many remain and how many are newly priced out stay in view above the choices and the result.
- The cut in the cost that a preview suggests is the smallest that keeps everyone else who remains today with nobody's exact share over their ceiling plus their grant. It counts on any priced-out broadcasters whom it would bring back. A smaller one can only work by the way that shares are rounded.
- A narrow piece of a bar cuts its name short, country and all. Its tooltip has the whole of it.
- A withdrawal can move an odd euro, so a fee whose exact share barely rises may fall by one.
- Two names, or two countries, are the same if they differ only in case, in spaces at their ends, or in how an accent was typed. Any run of spaces counts as one, including tabs and no-break spaces, but "TV2" isn't "TV 2". A name is saved as it was typed.
- Someone who shares a name with a colleague can save it unchanged, but can't respell it, as from "ann" to "Ann".
- Enabling a disabled person who hasn't accepted mails them a new link, and counts as inviting them. So it's refused if the site can't send mail. Enabling or promoting a producer again doesn't enable those whom they had invited.
- A disabled liaison keeps their broadcasters until a producer hands them over. Deleting an invitation leaves that person's broadcasters with no liaison.
- An answer that's being typed is never stored on the device, and nor is a grant, the fund or an invitation's address. So the page asks before one is left unsaved, though a phone may not.
- The spreadsheet lists those who remain, each with its fee, its invoice and what the fund pays today, in bare whole euros. It goes by what's saved, and never by a preview. It ends with a row of totals, unless nobody remains.
- The spreadsheet has no column for ceilings or grants. But the invoice of a broadcaster that draws on the fund is its ceiling, so a downloaded sheet is confidential.
