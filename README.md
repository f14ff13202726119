# Who Can Afford to Enter

A web app for a song contest's organizers, who divide a fixed cost among the broadcasters that take part. Liaisons record each broadcaster's answer and the highest fee that it can pay. The app removes those who are priced out, round by round, and shows who remains. A producer sets the cost and the size weights, and previews who would follow a wavering broadcaster out, and what cut in the cost would keep them.

    ADMIN_EMAIL=you@example.com ADMIN_PASSWORD=… stet run --watch

Open http://127.0.0.1:8081, and sign in with those to be the first producer. Set the cost, invite liaisons under Team, and add broadcasters on the line-up. `stet run` prints each invitation in place of mailing it. That command and the tests need Node 22.15 or later.

NOTES.md has the rules and the open questions. To read the code, start with src/fees.stet and src/cascade.stet, which do the sums, and then src/state.stet and src/access.stet. The screens are in site/src/.

## What's proved
`stet prove` shows these for every input. It trusts Stet's store and its accounts.

- **Dividing a cost** gives whole fees that add up to it, if there's anyone to pay. Each is less than a euro from its exact share, none is negative, and a larger weight never pays less than a smaller one.
- **Each round** removes exactly those who are over their ceiling. The rounds come to an end, and nobody who remains is over their ceiling.
- **A preview's final fees** add up to its cost whenever anyone remains, and nobody but a producer gets one.
- **The line-up and a broadcaster's screen** are sent no ceiling, margin or history unless the user is a producer or that broadcaster's liaison. No code outside src/access.stet can open a saved ceiling or note.
- **In every change,** only a producer alters the cost, the weights or the list, and only a broadcaster's liaison adds an answer, in their own name. An answer is never rewritten, and is only removed along with its broadcaster.

A preview can't change a recorded answer, because it's a query, and the compiler doesn't let a query edit the saved data.

## What's only tested
- Feeding the rounds: that each broadcaster enters with its latest answer and the weight of its size, and that the line-up and the spreadsheet put each fee beside the right name.
- That the odd euros go to the largest fractions.
- That a preview matches what happens when the withdrawal is recorded, and that its suggested cut is enough.
- That no other reply gives a ceiling or a note away. **Who remains does give bounds on a ceiling,** and a liaison can narrow them (NOTES.md).
- Accounts and invitations, screens that are out of date, people acting at once, lost replies and crashes.
- The page's figures, lists and bars, against a contest that was worked out by hand in src/starlight.tests.

`stet test --scripts` runs all of those. It also opens the built page in Chromium, and gives the built server its hardest list, of 200 broadcasters who leave one at a time.

## Stet's parts
The page uses the look, data_table, dialog, toasts, tooltips, combobox's MultiSelect, avatar and icons. The bar of who pays is written by hand, since there's no part for charts. It leaves out tabs, since each section has its own address, menus, since no row has more than three buttons, and panes, since the preview's picker has no use for more width. A history has exact times and not relative_time, since it's a record of who said what when.

## Putting it online
Stet's pages are experimental, and `stet doc KNOWN.pages` lists their known bugs.

For a hosting service, run `stet release --verify --target x86_64-linux-gnu` and then `stet deploy docker`, which adds a Dockerfile and out/backup. Ship everything in out/, and give it these settings. `stet doc DEPLOY BACKUPS` has the rest.
- HOST=0.0.0.0 serves other machines, and PORT is 8080 by default. HOSTS lists the names that people call it by, separated by commas, such as notes.example.com or a router's nas.lan or nas.fritz.box. The server refuses any other, apart from an address or a local name such as localhost.
- STET_BEHIND_PROXY=https says that a proxy in front of it handles TLS. With no proxy, as on a local network, set it to `none`. Passwords and cookies then travel unencrypted.
- DATA is the folder that it saves in, which has to be on a disk that lasts. After the first start, set DATA_THERE=1, so that it won't start empty if that disk is missing. Back it up with `out/backup --from FOLDER --to NEW_FOLDER`, and never with cp.
- ADMIN_EMAIL and ADMIN_PASSWORD add the first producer. Without them the server starts, but nobody can sign in. Use an address that's yours, since its mail can reset the password. If no producer can sign in, a new address adds another. Any producer can demote or disable the others.
- SMTP is the mail relay's HOST:PORT, and SMTP_LOGIN is user:password@HOST if it needs a login. MAIL_FROM is the sender's address, and SITE_URL is where a mail's links lead.
