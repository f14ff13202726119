# Reviews

## 2027-01-08, at 62ba3c7
One bug, on the preview screen. I found no wrong fee, invoice or total, and no leak beyond those that NOTES.md names.

The examples start from the contest in src/quintet.tests.

### Bug: "Save these grants" can overwrite another producer's change at the first press
**Input**
1. A producer opens What if, and tries a grant of 5 for Delta. The screen says "Saved: €0".
2. Their connection drops (`tab.set_network(:offline)`).
3. A second producer sets Delta's grant to 20.
4. The first ticks "Boreal leaves", and their connection comes back.
5. Forty seconds later, they press "Save these grants" once.

**Right answer.** That press is stopped, and Delta keeps its 20. NOTES.md says: "If another producer changes a grant that's being tried, the next press of 'Save these grants' is stopped, even if the screen has caught up."

**What it did.** It saved, with no warning, and Delta's grant fell from 20 to 5. The only sign was that the small print had become "Saved: €20". Grants have no history, so the 20 can't be looked up afterwards.

I saw that in the simulated browser and in Chromium. It also happens if step 4 tries a grant for Echo in place of the tick, or if step 2 is the server being down for five seconds, with steps 3 and 4 just after it's back. The press is rightly stopped if the producer changes nothing in step 4, or if the connection is only slow.

### For the owner to decide
I saw each of these, and don't count them as bugs.
- **A disabled producer's invitations still work.** Pia invites a second address of hers as a producer, and is then disabled. She opens that link, signs in as a producer, and sees every ceiling. Team lists the invitation, but not who sent it.
- **A liaison's spreadsheet doesn't say that it's partial.** Ann's ends with `Total,,,,1200,900,0`, and Bo's broadcasters have empty invoices. Someone who is handed it could bill 300 too little. This is the open question in NOTES.md.
- **A producer's spreadsheet gives ceilings away,** wherever the fund pays something. README.md says to keep it confidential, but neither the page nor the file does.
- **A name that looks like a formula or a date gets an apostrophe in the spreadsheet.** Broadcasters called 1+1 and 3/24 come out as `'1+1` and `'3/24`, which could end up on an invoice.
- **A broadcaster can be listed twice by a slip of the space bar.** Denmark's "TV 2" was accepted again with two spaces in the middle, and neither is treated as a namesake. Each would be charged if it confirmed.
- **Already accepted in NOTES.md:** by recording false answers, Ann saw that Delta stays at a fee of 109 and goes at 150. Bo could rename himself to a lookalike of Ann's name, with a Cyrillic "а". A full history refused a lower ceiling, and took a withdrawal.

### What I tried
- **The sums,** on the built server against a model of my own, in 150 random contests with ties, tiny costs and grants. I compared the line-up, each broadcaster's preview, and the spreadsheets of a producer and two liaisons. In 159 chains, the suggested cut and the raises each kept everyone, and a euro less of any raise didn't.
- **The server:** a stranger, a repeated call before and after a restart, another user's repeat of it, two producers promising the same money at once, a kill, and invitations for people who are active or disabled.
- **Odd text:** names with quotes, commas, line breaks, formulas, emoji and Hebrew, and one called Total. Amounts such as 140.000, 141,000 and 1e3 are refused, and not misread.
- **The page:** lost replies, double presses, going offline, Back, bad addresses, an answer from two devices, removing a broadcaster whose grant is being tried, demoting or disabling someone with a page open, and 1,200 random steps in Chromium.
- **The largest list,** of 200 who leave one at a time. No call took over 0.4 s, and Chromium drew all of its rounds within seconds.
