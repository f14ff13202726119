# Notes

## Open questions
There are none.

## Rules that always hold
### Fees
1. Fees are whole amounts, and they add up to the cost whenever anyone remains. Each is less than one euro from the broadcaster's exact share by weight, and nobody pays less than a broadcaster with a smaller weight.
2. Each round removes everyone who is over their ceiling, together, and nobody else. A broadcaster is over it only when its fee is more than its ceiling plus its grant.
3. A broadcaster that remains is invoiced for its fee up to its ceiling. The fund pays the rest, which is within its grant, and pays nothing for anyone else.

### Previews
4. A preview never changes a recorded answer.
5. A preview shows just what would happen if those withdrawals were recorded, and its cost, weights and tried grants were saved.
6. When a preview newly prices anyone out, it offers the smallest raises with which everyone who remains today, except the leavers, would stay. It raises only their grants, even if helping someone who is already priced out would be cheaper.
7. A preview never passes off one choice's figures as another's. Its heading describes the figures under it. While the latest leavers, cost, weights or tried grants haven't been worked out, the result says that it's out of date, and so do the two counts on a phone.

### Who may see and do what
8. Only people whom a producer has invited can see anything.
9. A liaison sees the contest's title, cost and weights, the team's names, the list of broadcasters, each one's current answer, who remains and their fees. They see ceilings, notes, histories, grants and how a fee is split only for the broadcasters that are theirs now. What they're sent about the contest depends on nothing else, whether it's a screen, a spreadsheet or a refusal. So others' ceilings and grants reach them only through who remains, and others' notes and earlier answers, the fund and colleagues' addresses not at all. That goes for a former liaison and a demoted producer too.
10. A producer sees all of that for every broadcaster, and also the rounds, the previews, and the fund and its totals. They can always tell which account recorded an answer, by the email address beside its author's current name.
11. Only a producer sets the cost, the weights, the fund and the grants, changes the list of broadcasters, chooses their liaisons or manages the team.

### Answers
12. Only a broadcaster's liaison records its answer, and in their own name. A producer has to make themselves its liaison first.
13. A recorded answer is never rewritten. A new one is added after it, and they go only if the broadcaster is removed.
14. A broadcaster's liaison can always record its withdrawal. A history is full at 1,000 answers, so that one account can't fill the server. It then takes Declined, unless that's its answer already, and no other change.

### The team and the list
15. Nobody changes their name to one that someone else on the team has, even someone who is invited or disabled. A producer may still invite two people of one name.
16. Nobody joins on an invitation from someone who is no longer an active producer. Disabling or demoting a producer also disables everyone who hasn't accepted and whose latest invitation came from them, whatever the role. That leaves out invitations from before senders were recorded.
17. No broadcaster can be given another's name and country, and two of the same name can be told apart on every screen. Whatever their answers, each is shown as "RTS (Serbia)" wherever its country isn't beside it. Other names stay bare, and so do the spreadsheet's. The one limit is a pair from one country that an older release let in, which stays unmarked.

### The support fund
18. The grants never add up to more than the fund, even when producers act at once. A change that would break that is refused, saying by how much, and that includes lowering the fund.
19. A grant stays promised whatever its broadcaster answers, until it's changed or the broadcaster is removed. Changing the fund or a grant adds nothing to a history.
20. Saving the fund or a grant is refused if someone has changed that amount since the producer saw it, unless it has been changed back. A tried grant goes by the amount that the page had when it was first tried, whatever has happened since. So "Save these grants" is stopped once by a colleague's change, the page shows the new saved amount, and a second press saves. A press that never reaches the server doesn't count.
21. "Save these grants" saves all the tried grants or none, and no leaver, cost or weight.

### The spreadsheet
22. The sheet's amounts are those that the broadcasters' screens show to whoever downloads it, and a cell that rule 9 hides is empty. Each total is the sum of the amounts shown above it, or 0 if none is shown.

## Other rules
### Fees
- Amounts are whole euros, up to 1,000,000,000. There are four sizes, and each has a whole weight from 1 to 1,000.
- Those who have confirmed or are wavering share the cost, and each of them has to name a ceiling.
- Every share is rounded down, and the euros left over go to the largest fractions. In a tie, the broadcaster that was added first pays. So an odd euro may price a broadcaster out though another could have paid it, since choosing by ceilings would break rule 9. A withdrawal can move an odd euro, so a fee may fall by one.
- Being priced out is never recorded. A broadcaster is back as soon as the numbers allow it.
- A broadcaster that's priced out is short of its share if it joined those who remain, rounded up. That's the whole cost if nobody remains. Its fee in the round that it left would break rule 9, so only a preview shows that.
- The fund is money outside the cost. It and each grant start at 0.
- Margins, shortfalls, each waverer's followers and the suggested cut all count grants. Wherever a margin counts a grant, the grant is shown too.

### Previews
- A preview starts again from the first round, so its rounds also show those who are already priced out.
- A preview uses the saved grants, apart from any that are tried. Those may exceed the fund, and the preview then says by how much. "Today" always means the saved grants, and so do the counts of followers.
- The suggested cut in the cost is the smallest that keeps everyone else who remains today with nobody's exact share over their ceiling plus their grant. It counts on any priced-out broadcasters whom it would bring back. A smaller one can only work by the way that shares are rounded.
- A raise covers a broadcaster's highest fee in any round, which an odd euro can make one more than its last.
- A tried grant stays tried if its broadcaster is a leaver or has since declined, so it counts as promised and is saved with the rest. It's dropped if the broadcaster is removed.
- A preview's link has its leavers, cost and weights. Tried grants stay out of it, since a raise gives a ceiling away and a browser keeps its addresses. So a link or a reload drops them, and the page asks first, even if it can't list them just then.
- A preview that's out of date keeps its last result, and catches up once the server can be reached. If only other people's changes are missing, there's just the usual notice.
- Where a preview is one column, as on a phone, how many remain and how many are newly priced out stay in view above the choices and the result.

### The team and the list
- The list holds up to 200 broadcasters.
- Two names, whether people's or broadcasters', or two countries, are the same if they differ only in case, in spaces at their ends, or in how an accent was typed. Any run of spaces counts as one, including tabs and no-break spaces, but "TV2" isn't "TV 2". A name is saved as it was typed.
- Someone who shares a name with a colleague can save it unchanged, but can't respell it, as from "ann" to "Ann". The same goes for one of an old pair of broadcasters, whose answer, size and liaison can still be changed.
- Removing a broadcaster is refused if anything has been recorded for it since the producer looked. They can then press again.
- Enabling a disabled person who hasn't accepted counts as inviting them, so it's refused if the site can't send mail. Enabling or promoting a producer again doesn't enable those whom they had invited.
- A disabled liaison keeps their broadcasters until a producer hands them over. Deleting an invitation leaves that person's broadcasters with no liaison.

### The page and the spreadsheet
- An answer that's being typed is never stored on the device, and nor is a grant, the fund or an invitation's address. So the page asks before one is left unsaved, though a phone may not.
- A narrow piece of a bar cuts its name short, country and all. Its tooltip has the whole of it.
- The spreadsheet lists those who remain, each with its fee, its invoice and what the fund pays today, in bare whole euros. It has no column for ceilings or grants, and never goes by a preview. It ends with a row of totals, unless nobody remains.
