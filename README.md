# Who Can Afford to Enter

A web app for a song contest's organizers, who divide a fixed cost among the broadcasters that take part. Liaisons record each broadcaster's answer and the highest fee that it can pay. The app removes those who are priced out, round by round, and shows who remains. A producer sets the cost and the size weights, and previews who would follow a wavering broadcaster out, and what would keep them: a cut in the cost, or private grants from a support fund. "Download fees" gives a spreadsheet of the fees, what to invoice and what the fund pays.

    ADMIN_EMAIL=you@example.com ADMIN_PASSWORD=… stet run --watch

Open http://127.0.0.1:8081, and sign in with those to be the first producer. Set the cost, invite liaisons under Team, and add broadcasters on the line-up. Set the support fund and its grants under Fund. `stet run` prints each invitation in place of mailing it. That command and the tests need Node 22.15 or later.

**In a history, only the email address is sure.** A producer sees it in bold after each author's name, and a liaison sees just the name. Nobody can change their name to a colleague's, but they can choose a lookalike, one that a colleague has given up, or one that reads like an address. A producer can also invite two people of one name.

**Make out the invoices from a producer's download.** A liaison's has the invoice and the fund's part only for their own broadcasters, and adds up only those. Keep either one confidential, since an invoice that's less than its fee is that broadcaster's ceiling.

NOTES.md has the rules and the owner's decisions. To read the code, start with src/fees.stet, src/cascade.stet and src/raises.stet, which do the sums, and then src/state.stet and src/access.stet. The screens are in site/src/.

## What's proved
`stet prove` shows these for every input and any saved rows. It trusts Stet's store, and its accounts to say who is calling and in what role. It doesn't cover a call that panics, or what the page does with a reply. The numbers are those of the rules in NOTES.md.

- **Dividing a cost** (1 to 3) gives whole fees that add up to it, if there's anyone to pay. Each is less than a euro from its exact share, none is negative, and a larger weight never pays less than a smaller one.
- **The rounds start from what's saved.** Exactly the confirmed and wavering broadcasters enter, once each, with the ceiling of their last answer, their grant and the weight of their size. src/facts.stet defines that.
- **Each round** (4) removes exactly those whose fee is more than their ceiling plus their grant. The rounds come to an end, and nobody is left out who could pay their exact share beside those who remain.
- **The line-up** (1, 5, 9) lists every broadcaster to everyone on the team, with its latest answer and the fee that the rounds end with. Those fees add up to the cost whenever anyone remains, and each is within the latest ceiling plus the grant. A margin counts the grant. It's negative just when its broadcaster is priced out, and then goes by its share beside those who remain. A broadcaster's screen gets the same row.
- **Each fee is split** (5) into what the broadcaster pays, which is the fee up to its ceiling, and what the fund pays, which is the rest and within its grant. The fund pays nothing for one that doesn't remain.
- **The spreadsheet's amounts** (23 to 25) are those of the broadcasters' screens, as sent to the same person, for each broadcaster that remains. For a producer or its liaison, the invoice and the fund's part add up to the fee, and are within the ceiling and the grant. Anyone else gets neither. Each total is the sum of the amounts above it, and the fees add up to the cost. With nobody left, there's no row of totals. Passing the caller's rows on to the file, with its headings and its other words, is only tested.
- **The grants never add up to more than the fund** (19), whatever code saves them. The totals that a producer is sent are the saved ones, and the fund never pays more than is promised.
- **Setting the fund or a grant, or saving tried grants** (19 to 21), succeeds just when a producer asks, each broadcaster is listed, each amount is as they saw it, and the grants would fit. It then saves those amounts and nothing else. For tried grants, that's of a list that names nobody twice, as a preview's does, and a refusal saves none of them. Removing a broadcaster frees its grant and no other.
- **The raises** (22) that are worked out for any set of broadcasters keep them all in, and raise nobody else's grant. Any other raises of theirs that keep them give each at least as much. That's in src/raises_proof.stet. That a preview picks the right set, and lists the result, is only tested.
- **A preview** (4, 13) goes to any producer and nobody else. Each round that it sends removes exactly those over their ceiling plus their tried or saved grant, charges no leaver, and adds up to its cost unless it's empty. It says that the fund would pay what's over the ceilings of those who remain.
- **A preview's final fees are the line-up's** (7) once the leavers have declined and its cost, weights and grants are saved. That's for any of those, in src/preview_proof.stet.
- **Ceilings, grants, the split of a fee, margins and histories** (10) are on the line-up and a broadcaster's screen only for a producer or that broadcaster's liaison.
- **A liaison's replies depend only on** (14) the terms, the team's names, the list, everyone's current answer, who remains, and their own broadcasters' histories and grants. So they don't depend on the fund or its totals. src/privacy_proof.stet shows that of the line-up, a broadcaster's screen, the spreadsheet's rows, the reply to a recording, and the refusals of previews, removals and the fund's routes. It doesn't cover timing, or an open page's hearing that something was saved. **A liaison can narrow down a ceiling plus its grant by watching who remains, and can learn a little from timing.** The owner accepts both (NOTES.md).
- **Recording** accepts the liaison's answer if their screen is up to date and the history has room. It saves what was typed, unless that's the answer already, and changes none of the contest but that broadcaster's answers.
- **A withdrawal** (18) from an up-to-date screen is accepted however long the history is, unless the answer is Declined already. A full history takes nothing else.
- **A broadcaster's screen** is proved whole. Its query sends just what `dossier_for` makes of the saved contest and accounts, or else that function's refusal, and the other claims about that screen are on `dossier_for`.
- **A history** (16) gives a producer every answer, newest first, with the address that the accounts have for its author. What a liaison gets for that screen is the same whatever anyone's address is.
- **Changing your name** (15) is refused if someone else on the team has the new one. From an up-to-date screen, any other name is saved, and so is your own unchanged. Stet's `unicode.name_key` says which names are the same.
- **A namesake's label** (17) has its country just when another broadcaster on the list has its name, in the line-up's rows and a preview's rounds. That the screens show it is only tested.
- **A removal** only succeeds if the broadcaster has just as many answers as the producer's page says that it showed.
- **In every change** (11 to 13, 15, 18), only a producer alters the cost, the weights, the fund, the grants or the list, and only a broadcaster's liaison adds an answer, in their own name. An answer is never rewritten, and is only removed along with its broadcaster. Nobody changes their own name to a colleague's. Past 1,000 answers, a history only gains a single Declined, after some other answer.

## What the compiler checks
- A preview can't change a recorded answer (6), because a query can't edit the saved data.
- A saved answer or the fund is only opened by way of the routes that src/main.stet lists, and the privacy proof covers each. The rule on full histories opens one too, but it's proved never to refuse a route's change. Another rule opens the fund, but only after a producer's change. No route in another file can call one of those that a liaison may use, and only recording can seal a position, which it would take to test a guess at one. Only a producer can seal a fund.
- That leaves three things to the tests. Nothing makes whoever adds to that list add to the proof. A new route in the same file as a listed one can call it on an altered copy of the contest. And any route can count a broadcaster's answers, see their authors and times, tell whether two are the same, or tell whether a fund has ever been saved.

## What's checked as the server runs
A change is refused if a new answer wouldn't come after the earlier ones, if a removed broadcaster would leave answers behind, if a grant wouldn't be a listed broadcaster's, if the list would grow past 200, or if a liaison would set someone else's name.

## What's only tested
- That no other route gives away a ceiling, a note, a history, a grant or the fund. src/access.tests finds every route, including a new one, and compares an outsider's replies in two worlds. It tries a broadcaster that remains, is priced out, has declined or hasn't answered, an earlier answer, a former liaison, a demoted producer, a fee that's paid with or without a grant, and funds of two sizes. It would miss a leak that takes a particular argument, such as a right guess.
- That no other route gives a liaison an address, in two worlds likewise, and that a demoted producer's open page is sent no more.
- That the odd euros go to the largest fractions, and the rest of a preview: its leavers' names, today's fees, who is lost, each waverer's followers, its lists of tried grants and raises, how far they're over the fund, and that the suggested cut is enough and no more. src/model.tests compares those with a plain model or with recording, on random contests, and the spreadsheet with the line-up and the model, for a producer and a liaison.
- What a history lists for a liaison, its authors' names and times, and that the page shows each address.
- That no screen names a namesake without its country, on random contests.
- That a tick and its result are in view together, in Chromium at four narrow sizes, and that grants can be tried and saved on a phone with both counts in view.
- That a refusal says how far over the fund the grants would be, and that "Save these grants" sends what the screen shows.
- That someone who isn't signed in is refused (8), and that only producers manage the team.
- Accounts and invitations, screens that are out of date, people acting at once, lost replies and crashes.
- The page's figures, lists and bars, against contests that were worked out by hand in src/starlight.tests and src/quintet.tests.
- The page's links, its tooltips by keyboard, and that a reload keeps typing or asks first.

`stet test --scripts` runs all of those. It also opens the built page in Chromium, and gives the built server its hardest list, of 200 namesakes who leave one at a time, a grant for each, a spreadsheet of them all, and its longest history.

## Stet's parts
The page uses the look, data_table, dialog, toasts, tooltips, list_keys, combobox's MultiSelect and SearchableSelect, avatar and icons. The bar of who pays is written by hand, since there's no part for charts. It leaves out tabs, since each section has its own address, menus, since a broadcaster's four buttons fit on a phone, and panes, since the preview's picker has no use for more width. Raises and tried grants are plain lists and not data_table, since each is a name and an amount, with nothing to sort. A history has exact times and not relative_time, since it's a record of who said what when.

## Putting it online
Data from before the support fund opens as it is. Back it up first, since an earlier release won't open it again.

Stet's pages are experimental, and `stet doc KNOWN.pages` lists their known bugs.

For a hosting service, run `stet release --verify --target x86_64-linux-gnu` and then `stet deploy docker`, which adds a Dockerfile and out/backup. Ship everything in out/, and give it these settings. `stet doc DEPLOY BACKUPS` has the rest.
- HOST=0.0.0.0 serves other machines, and PORT is 8080 by default. HOSTS lists the names that people call it by, separated by commas, such as notes.example.com or a router's nas.lan or nas.fritz.box. The server refuses any other, apart from an address or a local name such as localhost.
- STET_BEHIND_PROXY=https says that a proxy in front of it handles TLS. With no proxy, as on a local network, set it to `none`. Passwords and cookies then travel unencrypted.
- DATA is the folder that it saves in, which has to be on a disk that lasts. After the first start, set DATA_THERE=1, so that it won't start empty if that disk is missing. Back it up with `out/backup --from FOLDER --to NEW_FOLDER`, and never with cp.
- ADMIN_EMAIL and ADMIN_PASSWORD add the first producer. Without them the server starts, but nobody can sign in. Use an address that's yours, since its mail can reset the password. If no producer can sign in, a new address adds another. Any producer can demote or disable the others.
- SMTP is the mail relay's HOST:PORT, and SMTP_LOGIN is user:password@HOST if it needs a login. MAIL_FROM is the sender's address, and SITE_URL is where a mail's links lead.
