# Reviews

## 2027-01-09, of a954403

### Bugs
Both are in what the page shows. I found no wrong amount, lost data or leak of another's share.

1. **A share's change reads backward if the reinsurer's name is in Hebrew or Arabic.**
   - Input: a reinsurer named `הפניקס` has 25% of First (10m to 30m, at most 40m a year), and Ada is 25m. A lead raises that share to 30%. Open the reinsurer's statement, or the program's history, in Chromium.
   - Right answer: the arrow points from 25% to 30%, as it does for "Alder Re: 25% → 30%". The name is allowed, and by rule 18 a notice is true of the save that sent it.
   - What it did: the notice and the history both show `30% → 25%` and then the name, so a rise reads as a cut, just above "You owe … more". It's the same on a phone. With the name `الإعادة السعودية`, they show `30 → %25`, then the name, then a stray `%`. The saved figures and the page's text are right, so it takes a screenshot or the characters' positions to see it.
2. **The history lists terms that didn't change.** NOTES.md already asks the owner about this.
   - Input: empty the premium of a layer that has one of 4m at 100%, in a program with a storm.
   - Right answer: the one line "Premium: $4m → None", as the notice has, since nothing else changed.
   - What it did: it also shows "Rates: 100% → 100%" and "Pro rata as to time: No → No".

### For the owner to decide
I tried each of these. They follow README.md or NOTES.md, but could hurt a user.
- **A reinsurer isn't told when only what it could still owe changes.** Alder had 10% of Second (30m to 80m), and a lead raised its top to 200m and its annual limit from 50m to 170m. "Could still be added" went from $4m to $16m with no notice, since no storm's amount moved.
- **A save that puts a reinsurer on a layer, or takes it off, tells it only of its share.** One that also renamed First to Working was headed "First was changed" for the leaver. The ticket asks for the history's heading and all that the save changed (the first open question in NOTES.md).
- **A reinsurer that's been taken off a program goes on seeing its present title,** if it once owed something. After Alder was removed and the insurer was corrected to Secret Mutual, Alder's statement was headed "Secret Mutual · Wind 2025". Nothing can end that access.
- **Correcting a copy's insurer or currency keeps its shares and amounts, with no warning.** A yen renewal that was edited to another insurer and USD was shown to the old reinsurers, with its ¥1,000bn layer as $1,000bn. Creating it that way is refused for the currency, and drops the shares for the insurer.
- **A lead who is leaving can keep a way in,** by inviting a spare address as a lead and accepting first. That account was still a lead after they were disabled, and People doesn't show who invited it.

### What I tried, with no other bug
- Through the built server: a stranger, a participant asking for another's figures, 20 revisions of one storm at once, two leads disabling each other, a disabled lead's invitation, a kill and restart, a request repeated after that, and a store cut short.
- Edges: a year that starts on February 29, its first and last days, 1,000bn at 33.3333%, a loss of 0, and oddly typed amounts and percentages.
- In the page: two leads editing one layer's shares and rates, a revision or a withdrawal that's overtaken, reloads and lost replies, an analyst demoted with a screen open, and a download with formulas and quotes in its names. Eight open screens matched fresh ones after each of ten changes.
- At size, in Chromium: with 12 layers, 40 reinsurers and 200 storms, the slowest screen took 4.5 s (Participants), and the slowest edit to the preview 2.2 s. With 6, 30 and 25, each took under 0.5 s.

## 2027-01-09, of 1328ac7
The code is the same as above, so I looked where that review didn't. Its two bugs are still open.

### Bugs
All of these are in the page, and were seen in Chromium. I found no wrong amount owed, lost data or leak of another's share.

1. **Once several layers run out, a statement can hide what's owed for every storm.**
   - Input: five layers named "First catastrophe excess of loss" to "Fifth catastrophe excess of loss". They run from 10m to 110m, each is 20m wide and pays at most 40m a year, and Alder has 25% of each. Ada, Bea and Cy are 150m each. Alder opens its statement.
   - Right answer: "What you owe for each storm" shows $25,000,000 for Ada, the same for Bea and nothing for Cy. SPEC.md says that each participant is shown what it owes, and the table was right until Cy was entered.
   - What it did: the table shows the storms' names, their dates and Cy's "Annual limit reached in …", and no amount at all. Scrolling it sideways uncovers none, in windows 820, 1024, 1280 and 1920 pixels wide. Three such layers are enough at 820. At 768 the rows are cards, and can be read. The amounts are in the page's text, so it takes a screenshot or their positions to see this.
   - The preview's reinstatement premiums vanish in the same way at 1024. Take TICKET.md's year, rename Boreal to "Lloyd's Syndicate 2003 (AXA XL Underwriting Agencies Limited)" and Bea to "Hurricane Milton", and type 20m for Ada.
2. **"Most for one storm" is too high if a layer's annual limit is less than its width.**
   - Input: First runs from 10m to 30m, and pays at most 5m a year. Open the Layers tab.
   - Right answer: $5,000,000, since by rule 2 no storm can get more. That's what it pays for a storm of 40m.
   - What it did: it shows "Most for one storm $20,000,000" beside "Most in a year $5,000,000".
3. **A rename reads backward if both names are in Hebrew.** This is like the last review's first bug, but on another line.
   - Input: in one save, rename a layer from `שכבה ראשונה` to `שכבה עליונה` and change its premium. Open a reinsurer's notice.
   - Right answer: the arrow in "Name: … → …" points at the new name, by rule 18.
   - What it did: it points from the new name to the old one.
4. **On a phone, totals of ¥1,000bn or more overlap.**
   - Input: a yen program with three storms of 812,345,678,901. Open its Storms tab in a window 360 pixels wide.
   - Right answer: each total can be read, as the amounts are allowed.
   - What it did: the last digit of "Loss from 3 storms" is drawn on the ¥ of "Reinsurers owe".

### For the owner to decide
I tried each of these. None is ruled out, but each could hurt a user.
- **A slip in the layer form goes straight to the reinsurers,** in a notice that's never altered. Unlike the storm form, it has no preview, and doesn't read an amount back.
  - "15" for 15m in "Starts at" was saved as $15, and told a reinsurer that it owed $3.1m more for Ada.
  - Enter in "Add a participant" saves the layer if no name matches. I removed Boreal, mistyped its replacement as "Castelan" and pressed Enter while the list said that none matched. The layer was saved with nobody added, so the insurer was left with Boreal's $17.5m.
- **A program that has the wrong currency or first day can't be put right once it has a storm,** even if that's withdrawn. It can't be deleted either, and its title stays taken until it's renamed.
- **Two programs can both recover the same loss,** so rule 4 holds only within one. I copied Wind, with its shares, to a renewal for the same insurer that starts on July 1 of the same year, and entered Ada in both. Alder owed its $3,750,000 twice, with no warning.
- **A reinsurer isn't told when a storm is renamed or redated,** unless that moves its amounts. After Bea of September 1 became Cleo of December 1, Castellan's statement had $4,000,000 for Cleo, and its only notice had $4,000,000 for Bea. Nothing says that they're one storm.
- **Renaming a reinsurer isn't recorded,** though the history and notices then use the new name. Renaming Boreal to Dunmore added no entry, so nothing shows who did it or what the name was.
- **A role that a departing lead gave to another lead's invitee outlasts them.** One who was invited as a participant was made a lead by the leaver, accepted after the leaver was disabled, and was a lead.

### What I tried, with no other bug
- Accounts, through the built server: inviting an address again with a lower role or in capitals, malformed addresses, a disabled invitee, a stranger resetting an invitee's password, a reset link and a second session after a change of password, and restarting with the first lead disabled.
- Mail, through a relay on this machine: an outage and a kill with invitations queued, and a refused, a stalled and a withdrawn one beside a good one.
- An upgrade from f7aaa38, with its data, an open invitation and a half-typed revision in its page.
- Forms, with real keys and clicks: removing and adding shares and rates, a double click, repeated Escapes, half-typed years, and the longest note. A revision was still refused as outdated if only its note had been begun, or if the session had ended meanwhile.
- Four time zones, shares typed in five locales, markup in names, a slash in a download's name, and a participant who's moved or disabled with a screen open.
- At size: with 300 programs, 120 reinsurers and 2,400 storms, the Reinsurers screen took 1.5 s, the first screens under 0.4 s and a restart 1.1 s.
- I couldn't try a backup, since `stet deploy` needs a tool that this copy of Stet doesn't have.
