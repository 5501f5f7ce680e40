# Who Bears Each Storm

An insurer that can't afford a bad storm passes part of the loss to other companies, called reinsurers. This web app works out what each of them owes for each storm, and tells them when that changes. It's hard to do by hand, because their cover for the year can run out, so a new estimate of one storm changes who bears the later ones.

Three kinds of people sign in. A **lead analyst** sets up the cover and invites the others. **Analysts** enter and revise each storm's loss. A **participant** works for one reinsurer, and sees only that reinsurer's figures.

## The words that it uses

- A **layer** is a band of loss, such as from $10m to $30m. For each storm it pays the part of the loss that's in the band, so a storm of $25m gets $15m. The band's size, here $20m, is its **width**.
- A layer's **annual limit** is the most that it pays in a year. Storms use that up in date order.
- Each reinsurer has a percentage **share** of a layer, and **owes** that much of each payment. The insurer keeps the rest of the loss.
- A **program** is one insurer's layers for one year.
- A layer's **premium** is its price for the year. When a storm uses some of the layer, the insurer buys that cover back for later storms, which is called **reinstatement**. It pays a **reinstatement premium** for that, of which each reinsurer is **due** its share. At the usual **rate** of 100%, buying back a whole width costs the premium again.
- A reinsurer's **net** is what it owes, less what it's due.
- A **statement** shows one reinsurer its figures for one program. Under them is a **notice** of each change that moved them. The analysts have a **history** of every change.

## An example

Start the app from this folder. It needs Stet, and Node 22.15 or later.

    ADMIN_EMAIL=you@example.com ADMIN_PASSWORD=a-long-password stet run --watch

1. Open http://127.0.0.1:8081, and sign in with that address and password. You're the first lead analyst.
2. Under **Reinsurers**, add `Alder Re` and then `Boreal`.
3. Under **Programs**, press **New program**. Enter `Harbor Mutual` as the insurer, `Wind` as the name and January 1, 2025 as the first day, and press **Create program**.
4. Press **Add a layer**. Name it `First`, starting at `10m` and ending at `30m`, with `40m` as the most in a year and a premium of `4m`. Add Alder Re as a participant with `25`%, and Boreal with `50`%. Press **Save layer**.
5. Use **Enter a storm** three times: `Ada` on August 1, 2025 with a loss of `25m`, `Bea` on September 1 with `40m`, and `Cy` on October 1 with `30m`. First pays $15m for Ada and $20m for Bea, which leaves only $5m for Cy. The reinsurers have 75% of it, so the screen says that they owe $30,000,000, and that the insurer keeps $65,000,000.
6. Open **Ada** in the list of storms, and change its loss to `30m`. Before you save, the preview says "The reinsurers' total doesn't change. Who bears Cy changes as a result." Press **Save revision**.
7. Go back to the program, open **Participants**, and choose **Alder Re**. This is its statement, just as its own people see it:

| Storm | First | Owed | Reinstatement premium | Net |
|-|-|-|-|-|
| Ada | $5,000,000 | $5,000,000 | $1,000,000 | $4,000,000 |
| Bea | $5,000,000 | $5,000,000 | – | $5,000,000 |
| Cy | – | – | – | – |
| Total | $10,000,000 | $10,000,000 | $1,000,000 | $9,000,000 |

Ada and Bea now use up the whole $40m. The newest notice, "Ada was revised", shows that Alder's part of Ada rose from $3,750,000 to $5,000,000, and that its part of Cy fell from $1,250,000 to nothing. Only $20m of First can be bought back, and Ada now takes all of that, so Alder is due a quarter of the $4m premium for Ada and none for Bea.

To let someone else in, invite them under **People**. On your own machine, `stet run` prints each invitation's link in place of mailing it. NOTES.md has the rest of the rules.

## Limits to know of

- **Each program is worked out alone.** A loss that's entered in two is recovered in both, with no warning.
- **Correcting a program's insurer or currency changes nothing else.** Its shares stay, and no amount is converted.
- **A reinsurer that once owed something under a program goes on seeing it,** even if it was put there by mistake. It keeps its notices, with their storms and amounts, and sees the program's present title.
- **Disabling or demoting a lead only withdraws the open invitations that they last sent,** so look through People as well. People who have already accepted stay, and so do invitations from before the app recorded their senders. A role that the lead gave someone outlasts them, even if that person has yet to accept another lead's invitation.
- **On a phone that's 360 pixels wide, totals of 1,000bn or more can overlap** above a table.

## What's proved, and what's only tested

A proof covers every input, and a test only those that it tries. The proofs compare the code with share/contract.stet, which says in plain arithmetic what each party bears and is due.

### Proved

- **Who bears a storm.** Storms use up each layer in date order, and no layer pays more than its width for one storm or its limit for the year. Each reinsurer owes its percentage, rounded down. Their amounts and the insurer's part add up to the loss, and the insurer's part is never negative. "Most for one storm" is just what the largest storm can get.
- **Reinstatement.** What's bought back and charged is as NOTES.md gives it. No reinsurer's net for a storm is negative, and premiums never change who bears a loss.
- **Statements.** A statement has the right amounts for each of the reinsurer's layers and each saved storm that reached one, and no others. Only that reinsurer's own people and the analysts are given it.
- **Saving.** A revision or a withdrawal that's based on an outdated estimate is refused. When a storm or a layer is saved, it's just as it was sent, and the others stay as they were.
- **Every change that the server can save,** even by a route that's added later. Only a lead changes reinsurers, programs, layers or who works for whom, and only an analyst or a lead changes a storm. No reinsurer or storm is deleted, each change to a storm takes the next revision number, and its date is never set outside the year. A program that has storms keeps its year and currency, and a copy follows rule 13 in NOTES.md. Nothing is given a blank name, though one that's saved may be kept or copied with its layer.
- **The history and notices.** Once a program has a storm, each change to its storms, layers, insurer or name adds an entry that says who made it, when, and just what it moved. Each reinsurer whose amounts moved gets one notice, with only its own amounts and what it may know of the storm or the layer. Neither is ever altered, though the page shows people and reinsurers by their present names. An analyst is sent the latest entries as they were saved, with none skipped.
- **Privacy.** A participant's statements, notices and first screen reveal nothing of the other reinsurers, of layers or programs that it has no part in, of loss outside its layers or of the analysts' notes, even by a refusal. A participant is refused whole programs, the history and the list of reinsurers. This covers only the queries that src/privacy.stet names, and takes the reinsurer's saved notices as given.

These proofs are about calls that don't panic. They take the store's and the sign-in's word for what they do, and don't cover rows that another release saved.

### Checked as it runs, but not proved

- Whenever a layer is saved, the server checks that it overlaps no other, that its shares don't exceed 100%, that it has one to five rates from 0 to 200%, and that its premium at the highest doesn't exceed its width.
- On every change, it checks that only a lead sets someone else's name, and that each invitation's recorded sender is still a lead who isn't disabled. It also checks that a change to a layer moves only the amounts of reinsurers with a share in it.

### Only tested

- The contract is only tested to mean what SPEC.md and NOTES.md do, by comparing generated years and changes with slow models.
- That a valid change is accepted is only tested. The proofs say what's true of the ones that are.
- So is everything that the page does: what it shows, its totals, the wording of a change, the preview, the download, its forms, and its sending the estimate that the analyst saw. Whether tables can be read and changes read from old to new is measured in Chromium alone, in windows from 360 to 1920 pixels wide and with Hebrew and Arabic names.
- So are the steps on either side of the proved amounts: reading `45m` as a number, working out a net or the insurer's cost, and adding up a year.
- The proofs order one day's storms, and the history, by id. That a later one gets a later id is only tested.
- The proofs also rely on three checks that are only tested: which names are alike, which characters are blank, and whether two programs have the same year and currency.
- The privacy of the other queries, and of all mutations, is tested by running the server twice with a different secret. Nothing checks what a participant could learn from timing, and its first screen takes longer the more programs there are in all.
- Roles, invitations, signing in, the other rules about names and dates, and data from earlier releases are only tested. So is what happens with people acting at once, lost replies and crashes.

## Working on it

    stet test --scripts   # runs the tests, and a very large year through the built server
    stet prove            # proves the claims
    stet accept           # records the saved types, after they change

- share/ has the calculation, which the server and the page both use. Start at layers.stet, reinstatement.stet and year.stet.
- src/ is the server. state.stet has the saved data and lists its rules, and access.stet says who may see and do what.
- site/ is the page, which starts in site/src/app.stet.
- The definitions that the proofs rest on never run. They're in share/contract.stet, share/exposure.stet, share/definitions/, src/stored.stet, src/copied.stet and src/recorded.stet, or else beside the one query or mutation that they describe. The compiler checks the lemmas in share/proofs/, so only their claims need reading.
- Each .tests file is about one subject, and src/readme.tests follows the example above. AGENTS.md says where the tests' helpers are.

The page uses Stet's look, data tables, dialogs, menus, tabs, toasts, tooltips and combobox. The chart is drawn by hand, since there's no part for one. It leaves out the data table's grid, because a revision needs its note and its preview and not just a cell, and the combobox's MultiSelect, because each participant needs a percentage beside its name.

## Putting it online
Stet's pages are experimental.

For a hosting service, run `stet release --verify --target x86_64-linux-gnu` and then `stet deploy docker`, which adds a Dockerfile and out/backup. Ship everything in out/, and give it these settings. `stet doc DEPLOY BACKUPS` has the rest.
- HOST=0.0.0.0 serves other machines, and PORT is 8080 by default. HOSTS lists the names that people call it by, separated by commas, such as notes.example.com or a router's nas.lan or nas.fritz.box. The server refuses any other, apart from an address or a local name such as localhost.
- STET_BEHIND_PROXY=https says that a proxy in front of it handles TLS. With no proxy, as on a local network, set it to `none`. Passwords and cookies then travel unencrypted.
- DATA is the folder that it saves in, which has to be on a disk that lasts. After the first start, set DATA_THERE=1, so that it won't start empty if that disk is missing. Back it up with `out/backup --from FOLDER --to NEW_FOLDER`, and never with cp.
- ADMIN_EMAIL and ADMIN_PASSWORD add a lead analyst. Use an address that's yours, since its mail can reset the password. If no lead can sign in, a new address adds another.
- SMTP is the mail relay's HOST:PORT, and SMTP_LOGIN is user:password@HOST if it needs a login. MAIL_FROM is the sender's address, and SITE_URL is where a mail's links lead.
