# Reviews

## 2027-01-09, of a954403

### Bugs
Both are in what the page shows. I found no wrong amount, lost data or leak of another's share.

1. **A share's change reads backward if the reinsurer's name is in Hebrew or Arabic.**
   - Input: a reinsurer named `הפניקס` has 25% of First (10m to 30m, at most 40m a year), and Ada is 25m. A lead raises that share to 30%. Open the reinsurer's statement, or the program's history, in Chromium.
   - Right answer: the arrow points from 25% to 30%, as it does for "Alder Re: 25% → 30%". The name is allowed, and by rule 18 a notice is true of the save that sent it.
   - What it did: the notice and the history both show `30% → 25%` and then the name, so a rise reads as a cut, just above "You owe … more". It's the same on a phone. With the name `الإعادة السعودية`, they show `30 → %25`, then the name, then a stray `%`. The saved figures and the page's text are right, so it takes a screenshot or the characters' positions to see it.
2. **The history lists terms that didn't change.** NOTES.md already asks the owner about this.
   - Input: empty the premium of a layer that has one of 4m at 100%, in a program with a storm.
   - Right answer: the one line "Premium: $4m → None", as the notice has, since nothing else changed.
   - What it did: it also shows "Rates: 100% → 100%" and "Pro rata as to time: No → No".

### For the owner to decide
I tried each of these. They follow README.md or NOTES.md, but could hurt a user.
- **A reinsurer isn't told when only what it could still owe changes.** Alder had 10% of Second (30m to 80m), and a lead raised its top to 200m and its annual limit from 50m to 170m. "Could still be added" went from $4m to $16m with no notice, since no storm's amount moved.
- **A save that puts a reinsurer on a layer, or takes it off, tells it only of its share.** One that also renamed First to Working was headed "First was changed" for the leaver. The ticket asks for the history's heading and all that the save changed (the first open question in NOTES.md).
- **A reinsurer that's been taken off a program goes on seeing its present title,** if it once owed something. After Alder was removed and the insurer was corrected to Secret Mutual, Alder's statement was headed "Secret Mutual · Wind 2025". Nothing can end that access.
- **Correcting a copy's insurer or currency keeps its shares and amounts, with no warning.** A yen renewal that was edited to another insurer and USD was shown to the old reinsurers, with its ¥1,000bn layer as $1,000bn. Creating it that way is refused for the currency, and drops the shares for the insurer.
- **A lead who is leaving can keep a way in,** by inviting a spare address as a lead and accepting first. That account was still a lead after they were disabled, and People doesn't show who invited it.

### What I tried, with no other bug
- Through the built server: a stranger, a participant asking for another's figures, 20 revisions of one storm at once, two leads disabling each other, a disabled lead's invitation, a kill and restart, a request repeated after that, and a store cut short.
- Edges: a year that starts on February 29, its first and last days, 1,000bn at 33.3333%, a loss of 0, and oddly typed amounts and percentages.
- In the page: two leads editing one layer's shares and rates, a revision or a withdrawal that's overtaken, reloads and lost replies, an analyst demoted with a screen open, and a download with formulas and quotes in its names. Eight open screens matched fresh ones after each of ten changes.
- At size, in Chromium: with 12 layers, 40 reinsurers and 200 storms, the slowest screen took 4.5 s (Participants), and the slowest edit to the preview 2.2 s. With 6, 30 and 25, each took under 0.5 s.
