# Who Can Afford to Enter

A web app for a song contest's organizers, who divide a fixed cost among the broadcasters that take part. Liaisons record each broadcaster's answer and the highest fee that it can pay. The app removes those who are priced out, round by round, and shows who remains. A producer sets the cost and the size weights, and previews who would follow a wavering broadcaster out, and what would keep them: a cut in the cost, or private grants from a support fund. "Download fees" gives a spreadsheet of the fees, what to invoice and what the fund pays.

    ADMIN_EMAIL=you@example.com ADMIN_PASSWORD=… stet run --watch

Open http://127.0.0.1:8081, and sign in with those to be the first producer. Set the cost, invite liaisons under Team, and add broadcasters on the line-up. Set the support fund and its grants under Fund. `stet run` prints each invitation in place of mailing it. That command and the tests need Node 22.15 or later.

**In a history, only the email address is sure.** A producer sees it in bold after each author's name, and a liaison sees just the name. Nobody can change their name to a colleague's, but they can choose a lookalike, one that a colleague has given up, or one that reads like an address. A producer can also invite two people of one name.

**Disabling or demoting a producer also disables those whom they invited last and who haven't accepted.** Those people keep their broadcasters, and enabling one mails them a new link. There are two limits, so look through Team afterwards:
- People who have already accepted are unaffected, even at a second address of that producer's.
- So are invitations that were sent before the release of January 2027 that added this, since their senders weren't recorded. Disable or delete those yourself.

**Make out the invoices from a producer's download.** A liaison's has the invoice and the fund's part only for their own broadcasters, and adds up only those. Keep either one confidential, since an invoice that's less than its fee is that broadcaster's ceiling.

**A removed broadcaster's notes can stay on the disk,** though the app no longer shows them.

**An invitation that the mail relay refuses is only logged,** and Team still says "Invited".

NOTES.md has the rules. To read the code, start with src/fees.stet, src/cascade.stet and src/raises.stet, which do the sums, and then src/state.stet and src/access.stet. The screens are in site/src/.

## What's proved
`stet prove` shows these of the server, for every input and any saved contest. The numbers are those of the rules in NOTES.md. The proofs have the same limits throughout:
- They stop at the server. What the page sends, and how it shows a reply, are only tested.
- A change that's "accepted" below must still pass the checks under "What's checked as the server runs".
- They trust Stet's store, and its accounts to say who is calling and in what role. They don't cover a call that panics.

### Fees
- **The fees add up to the cost** (1), if there's anyone to pay. Each is a whole amount, less than a euro from its exact share, and not negative. A larger weight never pays less than a smaller one.
- **Exactly the confirmed and wavering broadcasters enter the first round,** once each, with their latest ceiling, their grant and the weight of their size.
- **Each round removes exactly those whose fee is more than their ceiling plus their grant** (2). The rounds come to an end, and nobody is left out who could pay their exact share beside those who remain.
- **The line-up shows the whole team every broadcaster** (9), with its latest answer and the fee that the rounds end with. A broadcaster's own screen is sent the same figures.
- **A margin is the ceiling plus the grant, less the fee.** It's negative just when the broadcaster is priced out, and then goes by its share if it joined those who remain.
- **A broadcaster pays its fee up to its ceiling, and the fund pays the rest** (3), which is within its grant. The fund pays nothing for one that doesn't remain.

### The spreadsheet
- **Its amounts are those on the broadcasters' screens** (22), for each one that remains. So a liaison gets the invoice and the fund's part only for their own.
- **An invoice and the fund's part add up to the fee** (3), and are within the ceiling and the grant.
- **Each total is the sum of the amounts shown above it** (22), and the fees add up to the cost. With nobody left, there's no row of totals.

That's proved of the sheet's rows. Writing them to the file for the right person, and its headings, sizes and answers, are only tested.

### The support fund
- **The grants never add up to more than the fund** (18), and the fund never pays more than is promised. The totals that a producer is sent are the saved ones.
- **A change to the fund or to grants is accepted just when** (18 to 20) a producer asks, each broadcaster is listed, the grants would fit, and each old amount that the page sends is still the saved one. It saves the new amounts and nothing else. That the page sends the amount from when each grant was first tried, until a save has been stopped, is only tested.
- **Tried grants are saved all together or not at all** (21). That's for a list that names each broadcaster once, as a preview's does.
- **Removing a broadcaster frees its grant,** and no other.

### Previews
- **Any producer can have a preview, and nobody else can** (10).
- **Its rounds follow the same rules as the real ones** (2), with any tried grants in place of the saved ones. No round charges a leaver, and the fund would pay what's over the ceilings of those who remain.
- **It's sent with the choices that it was asked for** (7), and with the saved grants. That the page heads it by those choices, and says when they aren't the latest, is only tested.
- **Its final fees are those that the line-up would have** (5) if the leavers declined, and its cost, weights and grants were saved.
- **The raises that are worked out to keep some broadcasters do keep them all** (6), and raise nobody else's grant. No smaller raises of theirs would do. That a preview picks the right broadcasters to keep, and lists their raises, is only tested.

### Who sees what
- **Only a producer or its liaison is sent a broadcaster's ceiling, grant, margin, history or split of the fee** (9), on the line-up and on its own screen.
- **What a liaison is sent depends only on what they may know** (9). That's the contest's title, cost and weights, the team's names, the list, everyone's current answer, who remains, and their own broadcasters' histories and grants. So it doesn't depend on the fund or its totals. This covers the line-up, a broadcaster's screen, the spreadsheet's rows, the reply when they record an answer, and the refusals that they get for previews, removals and the fund. Other replies are only tested.
- **A producer is sent a broadcaster's whole history** (10), newest first, with each author's address. What a liaison is sent for that screen doesn't depend on anyone's address.

These don't cover timing, or an open page's hearing that something was saved. **A liaison can narrow down a ceiling plus its grant by watching who remains, and can learn a little from timing.** The owner accepts both, since liaisons need today's fee. Each false answer that's recorded to move the fees stays in a history, with its author's address.

### Answers and other changes
- **A liaison's answer is accepted** if their screen is up to date and the history has room. What they typed is saved, unless it's the answer already, and nothing changes but that broadcaster's answers. That it goes last in the history, and so is the one that counts, is checked on every call.
- **A withdrawal is accepted however long the history is** (14), from an up-to-date screen, unless the answer is Declined already. At 1,000 answers, a history takes that one withdrawal and nothing else.
- **Only a broadcaster's liaison adds an answer, in their own name** (12). An answer is never rewritten, and is only removed along with its broadcaster (13).
- **Only a producer changes the cost, the weights, the fund, the grants or the list** (11).
- **A broadcaster is only removed if it has just as many answers as the producer's page says that it showed.**
- **Nobody changes their own name to a colleague's** (15). From an up-to-date screen, any other name is accepted, and so is their own unchanged. Lookalikes count as other names.
- **No change lists a broadcaster twice,** whether it adds or renames one. A pair that an older release let in can stay.
- **A broadcaster's name is sent with its country added just when it has a namesake on the list** (17), in the line-up and in a preview's rounds.

The last three take from src/spelling.stet which spellings are one name. That it ignores case and counts a run of spaces as one is only tested.

The claims are beside the code that they're about, and in the files src/*_proof.stet. They describe the saved contest in the words of src/facts.stet.

## What the compiler checks
- A preview can't change a recorded answer (4), because a query can't edit the saved data.
- Saved answers and the fund are sealed. Only the routes that src/main.stet lists can open them, and src/privacy_proof.stet covers each of those. No route in another file can call one of those that a liaison may use.
- Two rules on changes open them too, and tell a liaison nothing. The one on full histories is proved never to refuse a route's change, and the one on grants only opens the fund after a producer's change.
- Only recording can seal an answer, and only a producer can seal a fund. So no other code can test a guess by sealing it and comparing the two.

That leaves three things to the tests:
- Nothing makes whoever adds a route to that list add it to the proof.
- A new route in the same file as a listed one can call it on an altered copy of the contest.
- Any route can count a broadcaster's answers, see their authors and times, tell whether two are the same, or tell whether a fund has ever been saved.

## What's checked as the server runs
A change is refused if a new answer wouldn't come after the earlier ones, if a removed broadcaster would leave answers behind, if a grant wouldn't be a listed broadcaster's, if the list would grow past 200, if a liaison would set someone else's name, or if a producer's change would leave an invitation open whose recorded sender isn't an active producer (16).

## What's only tested
- That no other route gives away a ceiling, a note, a history, a grant or the fund. src/access.tests finds every route, including a new one, and compares an outsider's replies in two worlds. It tries a broadcaster that remains, is priced out, has declined or hasn't answered, an earlier answer, a former liaison, a demoted producer, a fee that's paid with or without a grant, and funds of two sizes. It would miss a leak that takes a particular argument, such as a right guess.
- That no other route gives a liaison an address, in two worlds likewise, and that a demoted producer's open page is sent no more.
- That the odd euros go to the largest fractions, and the rest of a preview: its leavers' names, today's fees, who is lost, each waverer's followers, its lists of tried grants and raises, how far they're over the fund, and that the suggested cut is enough and no more. src/model.tests compares those with a plain model or with recording, on random contests, and the spreadsheet with the line-up and the model, for a producer and a liaison.
- What a history lists for a liaison, its authors' names and times, and that the page shows each address.
- That no screen names a namesake without its country, on random contests.
- That a tick and its result are in view together, in Chromium at four narrow sizes, and that grants can be tried and saved on a phone with both counts in view.
- That a refusal says how far over the fund the grants would be, and that "Save these grants" sends the tried amounts that the screen shows.
- That a colleague's change stops the first press of "Save these grants", and no other (20), that a result is right for the latest choices or says that it's out of date (7), and that the page asks before a tried grant is lost. src/what_if_sessions.tests plays random sessions with outages and new sign-ins.
- That someone who isn't signed in is refused (8), and that only producers manage the team.
- That each invitation's sender is recorded, and that just the right links work (16). src/team_sessions.tests compares random changes to the team with a plain model.
- That data from an earlier release opens, in src/old_data.tests.
- Accounts and invitations, screens that are out of date, people acting at once, lost replies and crashes.
- The page's figures, lists and bars, against contests that were worked out by hand in src/starlight.tests and src/quintet.tests.
- The page's links, its tooltips by keyboard, and that a reload keeps typing or asks first.

`stet test --scripts` runs all of those. It also opens the built page in Chromium, and gives the built server its hardest list, of 200 namesakes who leave one at a time, a grant for each, a spreadsheet of them all, and its longest history.

## Stet's parts
The page uses the look, data_table, dialog, toasts, tooltips, list_keys, combobox's MultiSelect and SearchableSelect, avatar and icons. The bar of who pays is written by hand, since there's no part for charts. It leaves out tabs, since each section has its own address, menus, since a broadcaster's four buttons fit on a phone, and panes, since the preview's picker has no use for more width. Raises and tried grants are plain lists and not data_table, since each is a name and an amount, with nothing to sort. A history has exact times and not relative_time, since it's a record of who said what when.

## Putting it online
Data from an earlier release opens as it is. Back it up first, since that release may not open it again. If it has a broadcaster twice, with different spaces in its name or country, both are charged until a producer removes one.

Stet's pages are experimental, and `stet doc KNOWN.pages` lists their known bugs.

For a hosting service, run `stet release --verify --target x86_64-linux-gnu` and then `stet deploy docker`, which adds a Dockerfile and out/backup. Ship everything in out/, and give it these settings. `stet doc DEPLOY BACKUPS` has the rest.
- HOST=0.0.0.0 serves other machines, and PORT is 8080 by default. HOSTS lists the names that people call it by, separated by commas, such as notes.example.com or a router's nas.lan or nas.fritz.box. The server refuses any other, apart from an address or a local name such as localhost.
- STET_BEHIND_PROXY=https says that a proxy in front of it handles TLS. With no proxy, as on a local network, set it to `none`. Passwords and cookies then travel unencrypted.
- DATA is the folder that it saves in, which has to be on a disk that lasts. After the first start, set DATA_THERE=1, so that it won't start empty if that disk is missing. Back it up with `out/backup --from FOLDER --to NEW_FOLDER`, and never with cp.
- ADMIN_EMAIL and ADMIN_PASSWORD add the first producer. Without them the server starts, but nobody can sign in. Use an address that's yours, since its mail can reset the password. If no producer can sign in, a new address adds another. Any producer can demote or disable the others.
- SMTP is the mail relay's HOST:PORT, and SMTP_LOGIN is user:password@HOST if it needs a login. MAIL_FROM is the sender's address, and SITE_URL is where a mail's links lead.
