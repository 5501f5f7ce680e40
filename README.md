# Who Bears Each Storm

A web app that divides each storm's loss among the reinsurers who share it, and follows how earlier storms use up the year's cover.

- A **lead analyst** sets up an insurer's year: its layers, who takes what percentage of each, and the most that each pays in a year.
- **Analysts** enter and revise each storm's loss. As they type, they see who would bear the difference, for that storm and the later ones.
- A **participant** sees what its reinsurer owes for each storm, and how each revision changed that. It sees nobody else's share.

NOTES.md has the rules, and what was decided where the brief is silent.

## Starting it

    ADMIN_EMAIL=you@example.com ADMIN_PASSWORD=a-long-password stet run --watch

Open http://127.0.0.1:8081 and sign in with those, as the first lead analyst. Add reinsurers, then a program and its layers, and invite the others under People. `stet run` prints each invitation's link in place of mailing it. It needs Node 22.15 or later, as the tests do.

    stet test --scripts   # runs the tests, and a very large year through the built server
    stet prove            # proves the claims
    stet accept           # records the saved types, after they change

## What's proved, and what's only tested

Proved for the calculation, whatever the layers and storms:
- Storms are run in date order. For each, a layer pays the loss within its band, or what's left of its annual limit if that's less.
- A layer never pays more than its width for one storm, or its limit for the year.
- The reinsurers together never owe more than a storm cost, so what stays with the insurer is never negative.

Proved for every change that the server can save:
- Only a lead changes reinsurers, programs, layers or who works for whom, and only an analyst or a lead changes a storm.
- A storm is never deleted, and each change to it takes the next revision number and adds an entry to the history. No entry, and no notice to a reinsurer, is ever altered. What they say is only tested.
- A storm's date is never set outside its program's year. Working out which dates are in that year is only tested.

Also proved:
- A revision is only saved if it names the storm's current revision number. That the page sends the number that the analyst saw is only tested, as is refusing to withdraw a storm that has changed.
- Only an analyst or a lead is given the way into whole programs, and only they or a reinsurer's own people the way to its statements. Each layer on a statement is one that the reinsurer has a share in, at its own percentage.

Checked whenever a layer is saved: layers don't overlap, and a layer's shares don't exceed 100%.

Only tested:
- That nothing else in a reply gives away another's share. The tests run the server twice, changing a secret, and compare what a participant is sent.
- Each reinsurer's own amounts, that they add up to what's ceded, and the order of two storms on one day. Generated years are compared with a slow model.
- Everything that the page shows, and what happens with people acting at once, lost replies and crashes.

## The code

- share/ has the calculation, which the server and the page both use. Start at layers.stet and year.stet.
- src/ is the server. state.stet has the saved data and its rules, and access.stet says who may see and do what.
- site/ is the page, which starts in site/src/app.stet.

The page uses Stet's look, data tables, dialogs, menus, tabs, toasts, tooltips and combobox. The chart is drawn by hand, since there's no part for one. It leaves out the data table's grid, because a revision needs its note and its preview and not just a cell, and the combobox's MultiSelect, because each participant needs a percentage beside its name.

## Putting it online
Stet's pages are experimental.

For a hosting service, run `stet release --verify --target x86_64-linux-gnu` and then `stet deploy docker`, which adds a Dockerfile and out/backup. Ship everything in out/, and give it these settings. `stet doc DEPLOY BACKUPS` has the rest.
- HOST=0.0.0.0 serves other machines, and PORT is 8080 by default. HOSTS lists the names that people call it by, separated by commas, such as notes.example.com or a router's nas.lan or nas.fritz.box. The server refuses any other, apart from an address or a local name such as localhost.
- STET_BEHIND_PROXY=https says that a proxy in front of it handles TLS. With no proxy, as on a local network, set it to `none`. Passwords and cookies then travel unencrypted.
- DATA is the folder that it saves in, which has to be on a disk that lasts. After the first start, set DATA_THERE=1, so that it won't start empty if that disk is missing. Back it up with `out/backup --from FOLDER --to NEW_FOLDER`, and never with cp.
- ADMIN_EMAIL and ADMIN_PASSWORD add a lead analyst. Use an address that's yours, since its mail can reset the password. If no lead can sign in, a new address adds another.
- SMTP is the mail relay's HOST:PORT, and SMTP_LOGIN is user:password@HOST if it needs a login. MAIL_FROM is the sender's address, and SITE_URL is where a mail's links lead.
