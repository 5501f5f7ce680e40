# Who Bears Each Storm

A web app that divides each storm's loss among the reinsurers who share it, and follows how earlier storms use up the year's cover. It also works out the reinstatement premiums at which the insurer buys that cover back, and what each reinsurer owes net of them.

- A **lead analyst** sets up an insurer's year: its layers, who takes what percentage of each, the most that each pays in a year, and its premium and reinstatement rates.
- **Analysts** enter and revise each storm's loss. As they type, they see who would bear the difference and which reinstatement premiums would move, for that storm and the later ones.
- A **participant** sees what its reinsurer owes and is due for each storm, and how each revision changed that. If the change was to one of its layers, the notice says which, and what changed. It sees nobody else's share.

NOTES.md has the rules, and what was decided where the brief is silent.

## Starting it

    ADMIN_EMAIL=you@example.com ADMIN_PASSWORD=a-long-password stet run --watch

Open http://127.0.0.1:8081 and sign in with those, as the first lead analyst. Add reinsurers, then a program and its layers, and invite the others under People. `stet run` prints each invitation's link in place of mailing it. It needs Node 22.15 or later, as the tests do.

    stet test --scripts   # runs the tests, and a very large year through the built server
    stet prove            # proves the claims
    stet accept           # records the saved types, after they change

## One loss in two programs

Each program is worked out alone. So a loss that's entered in two is recovered in both, with no warning.

## When a lead leaves

Disabling a lead, or giving them another role, withdraws every open invitation that they were the last to send. That has three limits, so look through People as well:
- People who have already accepted stay.
- So do invitations from before the app recorded their senders, since it's unknown who sent them. Withdraw those, or send them again.
- A role that the lead gave someone outlasts them, even if that person hasn't yet accepted their invitation from another lead.

## What's proved, and what's only tested

The claims compare the code with share/contract.stet, which says in plain arithmetic what each party bears, and what it's due.

Three things are only tested, wherever they come up below:
- Reading what's typed, such as 45m, as an amount. The proofs start from the number that was read.
- That a valid change is accepted. The proofs say what's true of the ones that are.
- Everything that the page shows, including its totals, the lines of a notice or of the history, the preview and the download.

Proved for the calculation, whatever the layers and storms:
- Storms are run in date order, and those of one day in the order that they're given in. A withdrawn one counts for nothing. For each of the others, a layer pays the loss within its band, or what's left of its annual limit if that's less.
- A layer never pays more than its width for one storm, or its limit for the year. What it pays for the year doesn't depend on the storms' order.
- The figure for "Most for one storm" is the most that any storm can get from that layer. The year's first storm gets just that, if it reaches the layer's top.
- A reinsurer owes its percentage of each payment, rounded down. Under each layer, that lets it off less than one unit per storm, and it's never asked for more than its percentage of the annual limit.
- The reinsurers' own amounts and the insurer's part add up to each storm's loss, and the insurer's part is never negative.
- Whatever a layer pays is bought back, until that comes to its annual limit less its width, and never any more.
- A layer's charge for a storm is as NOTES.md gives it, with its rates and the days that are left, rounded down once. A reinsurer is due its percentage of that, rounded down, and the insurer pays just those parts.
- A layer never charges more for a storm than it pays, and no reinsurer's net for a storm is negative. Working out a net or the insurer's cost from the proved amounts is only tested.
- Premiums, rates and the choice about time never change who bears a loss.

Proved of statements:
- A statement is worked out from all of that program's saved storms, and no others. Those of one day go in the order of their ids. That a later storm gets a later id is only tested.
- It has each of the reinsurer's layers and each storm that reached one, and no others. Each layer's terms are right, and so are each amount that's owed, each reinstatement premium, what could still be added and whether the annual limit cut a storm's payment short. Its amounts for a storm come to what the reinsurer owes and is due when the whole year is run. Adding them up for the year is only tested.
- A reinsurer's own people and the analysts are given its statement for each program that it takes part in, and anyone else is refused. It *takes part* if it has a share, or has ever had a notice about that program.

Proved of what's saved:
- A revision that's based on an outdated estimate is refused: it has to come with the saved storm's revision number. What's then saved is what was sent, and no other storm changes. A storm is only withdrawn or restored if the analyst saw it just as it's saved. That the page sends what the analyst saw is only tested.
- A new storm or a layer is saved as it was sent, and the program's other storms or layers stay as they were.

Proved for every change that the server can save, including by a route that's added later:
- Only a lead changes reinsurers, programs, layers or who works for whom, and only an analyst or a lead changes a storm. No reinsurer is removed.
- A storm is never deleted, and each change to it takes the next revision number.
- A storm's date is never set outside its program's year.
- A program that has storms keeps its year and its currency. What's proved is that no change gets past the check for that. That the check compares both is only tested.
- A new program starts with no layers, or with those of a program in the same currency. It has their rates and choices about time, but no premiums. It has their shares if the two insurers' names are alike, and none if they aren't. Which names are alike is only tested.
- Each change to a storm, or to the layers, insurer or name of a program that has one, adds an entry to the history with its author's account and the time. The entry says what was changed. For each party and storm whose loss or reinstatement premium moved, it has both amounts, before and after, and it has no others.
- Every reinsurer whose loss or reinstatement premium for a storm moved gets one notice of them, and no other does. It has only that reinsurer's own amounts and those storms' names and dates, the time, a headline such as "Ada was revised" or "First was changed", and what the next point says of a layer. So it never has the analyst's note. A change of insurer or name sends none.
- A notice about one of the reinsurer's layers has that layer's name and terms and the reinsurer's own share, as they were saved before the change and after it. If the change put the reinsurer on the layer or took it off, it has only that share, and the layer's name while it was held.
- No saved entry or notice is ever altered, though the page shows people and reinsurers by their present names.
- No person, reinsurer, insurer, program, layer or storm is given a blank name, though one that's saved may be kept or copied with its layer. Which characters count as blank is only tested.

Proved of the history that an analyst is sent:
- A program's has every saved entry, just as it was saved. A storm's has those that were made to that storm or moved its amounts, and no others.
- They're in order of id, the highest first. An entry is only left out if as many as were asked for come before it, and the reply says whether any was. That a later entry gets a higher id, and that the page draws them all, are only tested.

Proved of what a participant is sent, in src/privacy.stet:
- Its statements, its notices and its first screen don't reveal who else takes part or their shares, even by a refusal. Nor do they reveal other layers or their premiums, others' notices, the history and its notes, storms that didn't reach its layers, any part of a loss that's outside them, or programs that it doesn't take part in. This takes its own saved notices as given, and what goes into those is proved above. A reinsurer that's been taken off a program keeps those notices, and still sees the program's present title.
- What a notice says of a layer is the same whatever the others' shares are, and whatever the layer's name and terms were while the reinsurer had no share in it.
- It's refused whole programs, the history and the list of reinsurers, in words that don't depend on what's saved.
- The proof covers only the queries that are named in that file. The rest, and all mutations, are only tested, by running the server twice with a different secret and comparing what a participant is sent. Nothing checks what a participant could learn from timing, and its first screen takes longer the more programs there are in all.

All of these proofs are about calls that don't panic. They take the store's and the sign-in's word for what they do, and don't cover rows that another release saved.

Checked whenever a layer is saved: layers don't overlap, a layer's shares don't exceed 100%, it has one to five rates from 0 to 200%, and its premium at the highest doesn't exceed its width.

Checked on every change: only a lead sets someone else's name, and whoever is recorded as an invitation's sender is still a lead, and isn't disabled.

Also only tested:
- That share/contract.stet means what the brief and NOTES.md do. Generated years, and generated changes through the server, are compared with slow models.
- Roles, invitations and signing in, and the other rules about names and about dates that haven't come yet.
- That data from an earlier release still opens. src/earlier_data/ and src/before_premiums/ each have a small store that one saved.
- That a table's amounts can be read, and that a change reads from old to new. Both are measured in Chromium alone: the tables with the longest names and largest amounts, in windows from 360 to 1920 pixels wide, and the changes with Hebrew and Arabic names.
- That Enter in "Add a participant" saves nothing, and that the forms read their amounts back.
- What happens with people acting at once, lost replies and crashes.

## The code

- share/ has the calculation, which the server and the page both use. Start at layers.stet, reinstatement.stet and year.stet.
- src/ is the server. state.stet has the saved data and its rules, and access.stet says who may see and do what.
- share/contract.stet, share/exposure.stet, src/stored.stet, src/copied.stet and src/recorded.stet have the definitions that the claims use. They never run.
- site/ is the page, which starts in site/src/app.stet.

The page uses Stet's look, data tables, dialogs, menus, tabs, toasts, tooltips and combobox. The chart is drawn by hand, since there's no part for one. It leaves out the data table's grid, because a revision needs its note and its preview and not just a cell, and the combobox's MultiSelect, because each participant needs a percentage beside its name.

## Putting it online
Stet's pages are experimental.

For a hosting service, run `stet release --verify --target x86_64-linux-gnu` and then `stet deploy docker`, which adds a Dockerfile and out/backup. Ship everything in out/, and give it these settings. `stet doc DEPLOY BACKUPS` has the rest.
- HOST=0.0.0.0 serves other machines, and PORT is 8080 by default. HOSTS lists the names that people call it by, separated by commas, such as notes.example.com or a router's nas.lan or nas.fritz.box. The server refuses any other, apart from an address or a local name such as localhost.
- STET_BEHIND_PROXY=https says that a proxy in front of it handles TLS. With no proxy, as on a local network, set it to `none`. Passwords and cookies then travel unencrypted.
- DATA is the folder that it saves in, which has to be on a disk that lasts. After the first start, set DATA_THERE=1, so that it won't start empty if that disk is missing. Back it up with `out/backup --from FOLDER --to NEW_FOLDER`, and never with cp.
- ADMIN_EMAIL and ADMIN_PASSWORD add a lead analyst. Use an address that's yours, since its mail can reset the password. If no lead can sign in, a new address adds another.
- SMTP is the mail relay's HOST:PORT, and SMTP_LOGIN is user:password@HOST if it needs a login. MAIL_FROM is the sender's address, and SITE_URL is where a mail's links lead.
