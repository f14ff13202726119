# Who Can Afford to Enter

This is a web app for the organizers of a song contest, who divide a fixed production cost among the broadcasters that take part, by size. When one withdraws, everyone else's fee goes up. That can price out another, which raises the fees again.

Liaisons record each broadcaster's answer and its *ceiling*, which is the highest fee that it can pay. The app removes those who are priced out, round by round, and shows who remains. A producer sets the cost, and previews who would follow a wavering broadcaster out. The preview also says what would keep them: a cut in the cost, or private *grants* from a support fund. One server runs one contest.

## Previewing a withdrawal
Start the app from this folder. This command and the tests need Node 22.15 or later.

    ADMIN_EMAIL=you@example.com ADMIN_PASSWORD=try-this-at-home stet run --watch

1. Open http://127.0.0.1:8081, and sign in with that address and password. You're now the first producer.
2. Under **Cost**, enter a production cost of 1200 and press **Save**. Leave the weights, by which a medium broadcaster pays twice as much as a small one.
3. Under **Line-up**, press **Add broadcasters**, and add the four in the table. Choose yourself, "Producer", as each one's liaison, and then press **Close**.
4. Under **Mine**, open each one, choose its answer, enter the highest fee that it can pay, and press **Record answer**.

| Name | Country | Size | Answer | Highest fee |
|-|-|-|-|-|
| Aurora | Norway | Medium | Confirmed | 1200 |
| Boreal | Finland | Medium | Wavering | 500 |
| Coral | Portugal | Small | Confirmed | 350 |
| Delta | Romania | Small | Confirmed | 250 |

The line-up now shows that all four remain. Aurora and Boreal pay €400 each, and Coral and Delta pay €200 each. Open **What if**, and tick Boreal to see the chain of departures:

    Round 1: 1 of 3 can't pay
    Delta is asked for €300 and can pay €250
    Round 2: 1 of 2 can't pay
    Coral is asked for €400 and can pay €350
    Settled: 1 remains and can pay

Aurora would be left to pay all €1,200. The preview says that cutting the cost by €200 would stop the chain, and so would a grant of €50 for Delta. Press **Try this raise**, and three remain, with fees of €600, €300 and €300. The line-up hasn't changed, since a preview never changes a recorded answer.

For a real contest, invite the liaisons under **Team**, and set the support fund under **Fund** before you save any grants. `stet run` prints each invitation in place of mailing it. **Download fees**, on the line-up, gives a spreadsheet of the fees, what to invoice and what the fund pays.

## What to watch for
- **Make out the invoices from a producer's download.** A liaison's has the invoice and the fund's part only for their own broadcasters, and adds up only those. Keep either one confidential, since an invoice that's less than its fee is that broadcaster's ceiling.
- **A liaison can narrow down another's ceiling plus its grant** by watching who remains, and more closely by recording false answers, though each of those stays in a history. A reply's timing tells them a little too. The owner accepts both, since liaisons need today's fees.
- **In a history, only the email address is sure.** A producer sees it after each author's name, and a liaison sees just the name. Nobody can change their name to a colleague's, but they can choose a lookalike, one that a colleague has given up, or one that reads like an address. A producer can also invite two people of one name.
- **Look through Team after you disable or demote a producer.** That also disables those whom they invited last and who haven't accepted. Those people keep their broadcasters, and enabling one mails them a new link. But it doesn't affect anyone who has already accepted, even at a second address of that producer's. Nor does it affect invitations from before the release of January 2027 that began to record their senders, so disable or delete those yourself.
- **An invitation that the mail relay refuses is only logged.** Team still says "Invited", so if someone gets no mail, read the server's log and invite them again.
- **A removed broadcaster's notes can stay on the disk,** where they can be read in the data folder, though the app no longer shows them.
- **An older release could list a broadcaster twice,** with different spaces in its name or country. Nothing points such a pair out, and both are charged until a producer removes one.

## What's proved, and what's only tested
The numbers here are those of the rules in NOTES.md. `stet prove` shows the following of the server, for every input and any saved contest:
- **The fees add up to the cost if anyone remains, and each is within a euro of its exact share** (1 to 3). Each round removes exactly those who can't pay, and the line-up is sent the fees that the rounds end with, and the margins that follow from them. A broadcaster pays up to its ceiling, and the fund pays the rest, within its grant.
- **A preview's final fees are those that the line-up would have** if its choices were saved (5), and its rounds follow the same rules. The compiler checks that it can't change anything (4).
- **The raises that are worked out to keep some broadcasters do keep them,** and no smaller ones would (6). Picking whom to keep, and listing their raises, are only tested.
- **A liaison is sent nothing that depends on what they may not know** (9), on the line-up, on a broadcaster's screen, in the spreadsheet's rows or when they record an answer. The same goes for their refusals from previews, removals and the fund. No other route can open a ceiling, a note or a grant. This doesn't cover timing, or an open page's hearing that something was saved.
- **A producer is sent a broadcaster's whole history,** with each author's address (10). Only a producer gets a preview, or changes the cost, the weights, the fund, the grants or the list (11).
- **Only its liaison records a broadcaster's answer, and no answer is rewritten** (12, 13). Their answer is accepted from an up-to-date screen if the history has room, and a new withdrawal is accepted even if it's full (14). A broadcaster isn't removed if it has more answers than the producer's page says that it showed.
- **Nobody changes their name to a colleague's, no change lists a broadcaster twice, and namesakes are sent with their countries** (15, 17). Which spellings count as one name is only tested.
- **No change takes the list past 200,** and a removed broadcaster's answers and grant go with it (13, 19).
- **The grants never add up to more than the fund** (18). A producer's change to them is accepted just when it fits, its broadcasters are listed, and each old amount that the page sends is still the saved one (20). Tried grants are saved all together or not at all (21). Both hold for a list that names each broadcaster once, as a preview's does.
- **The spreadsheet's amounts are those on the broadcasters' screens,** and each total adds up its column (22). Writing those rows to the file for the right person is only tested.

The proofs trust Stet's store, and its accounts to say who is calling and in what role. They don't cover a call that panics. Three more rules aren't proved, but are checked on every change that could break them, even one that's called accepted above. A new answer has to come after the earlier ones, a grant has to be a listed broadcaster's, and an open invitation has to be from an active producer (16).

Take anything else to be only tested, by `stet test --scripts`. That includes these things:
- What the page shows and sends is tested against contests that were worked out by hand, in random sessions with outages, and in Chromium at a phone's size. That covers saying when a preview is out of date (7), sending the amount that each tried grant began from (20), and asking before one is lost.
- Who pays the odd euros, whom a preview calls newly priced out, each waverer's followers and the suggested cut are compared with a plain model, on random contests.
- src/access.tests finds every route, and checks that none gives away a secret or a colleague's address. It would miss a leak that takes a particular argument, such as a right guess.
- Signing in (8), managing the team and its invitations, people acting at once, lost replies, crashes and data from an earlier release all have tests. The built server is also given its hardest list, of 200 namesakes who leave one at a time.

## Reading the code
Start with src/fees.stet, src/cascade.stet and src/raises.stet, which do the sums, and then read src/state.stet and src/access.stet. The screens are in site/src/. The claims are beside the code that they're about, and in src/*_proof.stet. AGENTS.md says what to keep in mind when you change something.

The page uses the look, data_table, dialog, toasts, tooltips, list_keys, combobox's MultiSelect and SearchableSelect, avatar and icons. The bar of who pays is written by hand, since there's no part for charts. It leaves out tabs, since each section has its own address, menus, since a broadcaster's four buttons fit on a phone, and panes, since the preview's picker has no use for more width. Raises and tried grants are plain lists and not data_table, since each is a name and an amount, with nothing to sort. A history has exact times and not relative_time, since it's a record of who said what when.

## Putting it online
Data from an earlier release opens as it is. Back it up first, since that release may not open it again.

Stet's pages are experimental, and `stet doc KNOWN.pages` lists their known bugs.

For a hosting service, run `stet release --verify --target x86_64-linux-gnu` and then `stet deploy docker`, which adds a Dockerfile and out/backup. Ship everything in out/, and give it these settings. `stet doc DEPLOY BACKUPS` has the rest.
- HOST=0.0.0.0 serves other machines, and PORT is 8080 by default. HOSTS lists the names that people call it by, separated by commas, such as notes.example.com or a router's nas.lan or nas.fritz.box. The server refuses any other, apart from an address or a local name such as localhost.
- STET_BEHIND_PROXY=https says that a proxy in front of it handles TLS. With no proxy, as on a local network, set it to `none`. Passwords and cookies then travel unencrypted.
- DATA is the folder that it saves in, which has to be on a disk that lasts. After the first start, set DATA_THERE=1, so that it won't start empty if that disk is missing. Back it up with `out/backup --from FOLDER --to NEW_FOLDER`, and never with cp.
- ADMIN_EMAIL and ADMIN_PASSWORD add the first producer. Without them the server starts, but nobody can sign in. Use an address that's yours, since its mail can reset the password. If no producer can sign in, a new address adds another. Any producer can demote or disable the others.
- SMTP is the mail relay's HOST:PORT, and SMTP_LOGIN is user:password@HOST if it needs a login. MAIL_FROM is the sender's address, and SITE_URL is where a mail's links lead.
