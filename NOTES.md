# Notes

## Open questions
The brief leaves these open. Each has the answer that the app gives today.

- **How much may a liaison work out about someone else's ceiling?** The app has to show who remains, and that gives bounds: a broadcaster that remains can pay its fee, and one that's priced out couldn't. A liaison who records false answers for their own broadcasters can move the fees, watch who drops out, and so estimate a ceiling that's near its fee quite closely. In the tests' contest, sixteen tries put another's ceiling of 140,000 between 133,333 and 150,000. Only hiding their own fees from them would stop that. Each such change stays in a history that producers can read. So liaisons see who remains and the final fees, but only producers see the rounds and the previews. Rule 14 is the exact limit, apart from timing: a reply is a little slower when there are more rounds, by about 0.1 ms for forty. The alternative is to show liaisons only a line-up that a producer has published.
- **How far short is a broadcaster that's priced out?** Its fee in the round that it left depends on others' ceilings, so showing that to its liaison would break rules 13 and 14. Its liaison and the producers are shown its share if it joined those who remain, rounded up. That's the whole cost if nobody remains. A preview still has each round's own figures.
- **May a producer see ceilings?** Yes, all of them, since previews would give them away anyway.
- **May a producer record an answer?** Only after making themselves that broadcaster's liaison.
- **Who shares the cost?** Those who have confirmed, and those who are wavering. One that hasn't answered isn't counted on.
- **Can a broadcaster take part without naming a ceiling?** No. Taking a blank for "no limit" would hide the very departures that the app is there to show.
- **Who pays the odd euros?** Every share is rounded down, and the euros left over go to the largest fractions. In a tie, the broadcaster that was added first pays. That one euro can price a broadcaster out, and start a chain, though another could have paid it. Giving it to one who can would make the fees depend on ceilings, against rule 14.
- **How many answers may one broadcaster have?** 1,000, so that one account can't fill the server. No more can then be recorded, even a withdrawal, until a producer removes the broadcaster and adds it again, which loses its history. The alternative is to drop the oldest answers, against rule 12.
- **May people take each other's names?** Anyone can change their own name to anything, and a history shows each author's current one. So a liaison can make their answers read as a colleague's, and only the Team screen's addresses show otherwise. The alternative is to let only producers set names.
- **Should a preview tell namesakes apart?** Broadcasters in two countries can share a name. A preview's headline and rounds give just the name, and only its picker, table and links show which is meant. The alternative is to add the country everywhere.

## Rules that always hold
### Fees
1. Fees are whole amounts, and they add up to the cost whenever anyone remains.
2. Each fee is less than one euro from the broadcaster's exact share by weight.
3. Nobody pays less than a broadcaster with a smaller weight.
4. Each round removes everyone who is over their ceiling, together, and nobody else. A fee that equals the ceiling is affordable.
5. Nobody who remains is asked for more than their ceiling.

### Previews
6. A preview never changes a recorded answer.
7. A preview shows just what would happen if those withdrawals were recorded.

### Who may see and do what
8. Only people whom a producer has invited can see anything.
9. Everyone on the team sees the cost, the weights, each broadcaster's answer, who remains and their fees.
10. A liaison sees ceilings, notes and histories only for their own broadcasters. A producer sees them all.
11. Only a broadcaster's liaison records its answer, and in their own name.
12. A recorded answer is never rewritten. A new one is added after it, and they go only if the broadcaster is removed.
13. Only a producer sets the cost and the weights, changes the list of broadcasters, chooses their liaisons, manages the team, or sees the rounds and previews.
14. What a liaison is sent about the contest, refusals included, depends only on its terms, the team's names, the list of broadcasters, each one's current answer, who remains, and the histories of the broadcasters that are theirs now. So others' ceilings reach them only through who remains, and others' notes and earlier answers not at all. That goes for a former liaison and a demoted producer too.
15. Nobody changes their name to one that someone else on the team has, even someone who is invited or disabled. Names are compared as broadcasters' are. A producer may still invite two people of one name.
16. A producer can always tell which account recorded an answer, by the email address beside its author's current name. A liaison is never sent a colleague's address, even if they were once a producer.

### Namesakes
17. Two broadcasters of the same name can be told apart on every screen. Whatever their answers, each is shown as "RTS (Serbia)" wherever its country isn't beside it. Other names stay bare, and so do the spreadsheet's.

### Withdrawals
18. A broadcaster's liaison can always record its withdrawal, and no earlier answer is lost by it. A history is full at 1,000 answers, so that one account can't fill the server. It then takes Declined, unless that's its answer already, and no other change. So it can grow by one answer and no more.

## Other rules
- One server runs one contest, and its amounts are euros, up to 1,000,000,000.
- There are four sizes, and each has a whole weight from 1 to 1,000.
- Being priced out is worked out afresh from the answers, and is never recorded. A broadcaster is back as soon as the numbers allow it.
- A broadcaster's history goes with it to a new liaison, and the old one can no longer see it.
- Removing a broadcaster is refused if anything has been recorded for it since the producer looked. They can then press again.
- The list holds up to 200 broadcasters, and no two have the same name and country.
- A preview starts again from the first round, as the real line-up would, so its rounds also show those who are already priced out.
- Where a preview is one column, as on a phone, how many remain and how many are newly priced out stay in view above the choices.
- The cut in the cost that a preview suggests is the smallest that keeps everyone else who remains today with nobody's exact share over their ceiling. It counts on any priced-out broadcasters whom it would bring back. A smaller one can only work by the way that shares are rounded.
- A withdrawal can move an odd euro, so a fee whose exact share barely rises may fall by one.
- Two names are the same if they differ only in case, in spaces at their ends, or in how an accent was typed.
- Someone who shares a name with a colleague can save it unchanged, but can't respell it, as from "ann" to "Ann".
- A disabled liaison keeps their broadcasters until a producer hands them over. Deleting an invitation leaves that person's broadcasters with no liaison.
- An answer that's being typed is never stored on the device, and nor is an invitation's address. So the page asks before either is left unsaved, though a phone may not.
- The spreadsheet lists those who remain and their fees. It has no ceilings, even for a producer.
