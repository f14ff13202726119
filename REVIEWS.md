# Reviews

## 2027-01-08, at 62ba3c7
One bug, on the preview screen. I found no wrong fee, invoice or total, and no leak beyond those that NOTES.md names.

The examples start from the contest in src/quintet.tests.

### Bug: "Save these grants" can overwrite another producer's change at the first press
**Input**
1. A producer opens What if, and tries a grant of 5 for Delta. The screen says "Saved: €0".
2. Their connection drops (`tab.set_network(:offline)`).
3. A second producer sets Delta's grant to 20.
4. The first ticks "Boreal leaves", and their connection comes back.
5. Forty seconds later, they press "Save these grants" once.

**Right answer.** That press is stopped, and Delta keeps its 20. NOTES.md says: "If another producer changes a grant that's being tried, the next press of 'Save these grants' is stopped, even if the screen has caught up."

**What it did.** It saved, with no warning, and Delta's grant fell from 20 to 5. The only sign was that the small print had become "Saved: €20". Grants have no history, so the 20 can't be looked up afterwards.

I saw that in the simulated browser and in Chromium. It also happens if step 4 tries a grant for Echo in place of the tick, or if step 2 is the server being down for five seconds, with steps 3 and 4 just after it's back. The press is rightly stopped if the producer changes nothing in step 4, or if the connection is only slow.

### For the owner to decide
I saw each of these, and don't count them as bugs.
- **A disabled producer's invitations still work.** Pia invites a second address of hers as a producer, and is then disabled. She opens that link, signs in as a producer, and sees every ceiling. Team lists the invitation, but not who sent it.
- **A liaison's spreadsheet doesn't say that it's partial.** Ann's ends with `Total,,,,1200,900,0`, and Bo's broadcasters have empty invoices. Someone who is handed it could bill 300 too little. This is the open question in NOTES.md.
- **A producer's spreadsheet gives ceilings away,** wherever the fund pays something. README.md says to keep it confidential, but neither the page nor the file does.
- **A name that looks like a formula or a date gets an apostrophe in the spreadsheet.** Broadcasters called 1+1 and 3/24 come out as `'1+1` and `'3/24`, which could end up on an invoice.
- **A broadcaster can be listed twice by a slip of the space bar.** Denmark's "TV 2" was accepted again with two spaces in the middle, and neither is treated as a namesake. Each would be charged if it confirmed.
- **Already accepted in NOTES.md:** by recording false answers, Ann saw that Delta stays at a fee of 109 and goes at 150. Bo could rename himself to a lookalike of Ann's name, with a Cyrillic "а". A full history refused a lower ceiling, and took a withdrawal.

### What I tried
- **The sums,** on the built server against a model of my own, in 150 random contests with ties, tiny costs and grants. I compared the line-up, each broadcaster's preview, and the spreadsheets of a producer and two liaisons. In 159 chains, the suggested cut and the raises each kept everyone, and a euro less of any raise didn't.
- **The server:** a stranger, a repeated call before and after a restart, another user's repeat of it, two producers promising the same money at once, a kill, and invitations for people who are active or disabled.
- **Odd text:** names with quotes, commas, line breaks, formulas, emoji and Hebrew, and one called Total. Amounts such as 140.000, 141,000 and 1e3 are refused, and not misread.
- **The page:** lost replies, double presses, going offline, Back, bad addresses, an answer from two devices, removing a broadcaster whose grant is being tried, demoting or disabling someone with a page open, and 1,200 random steps in Chromium.
- **The largest list,** of 200 who leave one at a time. No call took over 0.4 s, and Chromium drew all of its rounds within seconds.

## 2027-01-08, a second review, at 51933de
Two more ways to the bug above, which is still open, and one small new bug. All are about tried grants. I found no wrong fee, no lost answer and no new leak to a liaison.

The examples start from the contest in src/quintet.tests. I saw both bugs in the simulated browser and in Chromium.

### Bug: "Save these grants" also overwrites a colleague's change after a new sign-in, or after a raise is tried offline
A fix for the bug above should be tried on these too. In the first, the network is fine and the producer changes nothing. In the second, the "Tried grants" list hasn't appeared yet.

**Input, with a new sign-in**
1. A producer opens What if, and tries a grant of 5 for Delta. The screen says "Saved: €0".
2. They change their password on another device, so this page asks them to sign in again.
3. A second producer sets Delta's grant to 20.
4. The first signs in on that page, and presses "Save these grants" once.

**Input, with a raise**
1. A producer ticks "Boreal leaves", and is offered "+€10, to €10" for Delta.
2. Their connection drops (`tab.set_network(:offline)`), and they press "Try this raise".
3. A second producer sets Delta's grant to 20.
4. The connection comes back. Forty seconds later, the first presses "Save these grants" once.

**Right answer.** The press is stopped, and Delta keeps its 20. NOTES.md says: "If another producer changes a grant that's being tried, the next press of 'Save these grants' is stopped, even if the screen has caught up."

**What it did.** It saved, with no warning. Delta's grant fell from 20 to 5 in the first case, and the "raise" cut it from 20 to 10 in the second. The only sign was "Saved: €20" in small print. The same new sign-in is handled rightly by the grant dialog, the cost's form and Remove, and by this button if step 3 comes before step 2.

### Bug: grants that are first tried offline are lost without the page asking
**Input**
1. A producer opens What if, and their connection drops.
2. They try 5 for Delta and 7 for Echo. The form empties each time, and the page says that the server can't be reached.
3. They press "Line-up", or reload, and the connection comes back.

**Right answer.** The page asks first. NOTES.md says of tried grants that "a link or a reload drops them, and the page asks before they're lost". These two are being tried, since both are listed if the producer stays until the connection is back.

**What it did.** It left with no question, and both were gone. Nothing that was saved is harmed. It does ask if a grant was tried before the connection dropped. In the simulated browser, it also left unasked when a grant was being tried and all five broadcasters then went back to "No answer yet".

### For the owner to decide
I saw each of these, and don't count them as bugs.
- **An invitation can be dead while Team still says "Invited".** If the mail relay refuses the address, the invitation is accepted all the same, and only the server's log tells of it. Disabling and then enabling an invited person ends their link, and "Forgot your password?" then sends them nothing. Neither case tells the producer to invite them again.
- **The question before a promotion doesn't give the address.** With two people called Ann, it's just "Make Ann a producer?", though only an address is sure and a producer sees every ceiling.
- **Removing a broadcaster ends its grant without saying so.** The question names only its answers and notes. A grant of 20 that a colleague gave while the question was open didn't stop the removal.
- **"Deleted for good" isn't yet true of the disk.** A removed broadcaster's note could still be read in the data folder after a restart.
- **Offline, a preview puts a new heading over old figures.** Ticking Boreal gave "Without Boreal" with 5 remaining and 0 newly priced out, where the truth is 0 and 4. A notice does say that the page couldn't be brought up to date.
- **Pressing "What if" in the top bar keeps the tried grants,** even after a yes to "Leave without saving the grants that you've tried?". It does clear the leavers.
- **Amounts aren't taken as most of Europe writes them.** "120 000" and "1.200.000" are refused with "Enter a whole number.", even in a French or a German browser. None was misread.
- **Very large or long things don't fit.** At 360 pixels wide, a fund of €1,000,000,000 runs over the figure beside it, and a title that's one long word widens the page.

### What I tried
- **Older data,** written by the builds at 5494887 and b8f7f72, from before the fund. The line-up, histories, sessions and an open invitation all carried over, as did a history that was already over 1,000 answers. The older builds then refused to open it, as README.md says.
- **The data folder:** cut short, with a byte changed, missing, reached by a link, opened by two servers, and unable to grow. Damage was refused, except that a log that was cut short after a kill started from what was left, and logged that. A save with no room was refused, and no earlier one was lost.
- **People at once:** two producers demoting each other, two people taking one name, one broadcaster added twice, and an answer against a removal.
- **Accounts and mail:** odd addresses, refused mail among good mail, a kill while the relay was down, ADMIN_EMAIL at a restart, and a session that ends under an open form, with the same person or another signing in.
- **Leaks:** the pages as the server draws them for a liaison and a stranger, their caching, the server's log, and Back after a handover.
- **The sums:** 1,000 previews on the built server against a model of my own, each with a cost and weights, and with up to three leavers and three tried grants. In the 485 with a chain, the cut and the raises each kept everyone, and a euro less of any raise didn't.
- **The page:** the table's search, sorting and filters with odd names, two producers in one form, a link with 200 leavers, dark mode, print, a phone, and five idle minutes in Chromium.

I couldn't try a backup or `stet deploy docker`, since this toolchain lacks the tools for them.
