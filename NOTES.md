# Notes

README.md explains the words that are used here, such as *layer*, *reinstatement* and *notice*.

## Open questions
There are none.

## Rules that always hold

### Money
1. A layer never pays more than its width for one storm, or more than its annual limit in a year.
2. Storms use up a layer in date order, whatever order they were entered in.
3. Whatever the reinsurers don't owe stays with the insurer. Nothing is lost, and no loss is recovered twice within a program.
4. A program's layers don't overlap, and a layer's shares never add up to more than 100%.
5. In a year, no layer buys back more than its annual limit less its width.
6. A layer's premium, at its highest rate, never exceeds its width, and no reinsurer's net for a storm is negative.
7. Premiums never change who bears a loss.

### People
8. Each person does only what their role allows, and anyone who isn't signed in sees only the sign-in form.
   - Only a **lead analyst** changes reinsurers, programs, layers, roles, who works for whom, or someone else's name. Leads can demote or disable each other, but not themselves.
   - Only an **analyst** or a lead changes storms. They're one team, and all see every insurer's and reinsurer's figures.
   - A **participant** reads one reinsurer's statements and notices, and changes nothing but their own name and password.
9. Nobody joins without an invitation, or by one whose sender has since been disabled or stopped being a lead. README.md gives the limits of this.

### Terms
10. A reinsurer can be renamed, but is never removed.
11. Nothing and nobody is given a name of just spaces and invisible marks.
12. Once a program has a storm, it keeps its first day and its currency, and can't be deleted.
13. A copy of a program's layers never changes an amount's currency, has no premiums, and gives no reinsurer a share in another insurer's program.

### Storms
14. A storm is never deleted, and each change to it takes the next revision number. A revision that's based on an outdated estimate is refused.
15. A storm's date is within its program's year, which ends the day before the anniversary of its first day.

### The history and notices
16. From a program's first storm on, each change to its storms, layers, insurer or name is recorded, with who made it, when, and what it moved. An entry is never altered, and the history shows them all, newest first, even one that moved no money.
17. A reinsurer is told of its own amounts, and of nothing else.
    - It gets one notice of each change that moves what it owes or is due for a storm, even if its net doesn't move, and none of any other change.
    - A notice is true of the save that sent it, and is never altered.
    - It never sees who else takes part, their percentages or amounts, a layer that it has no share in, or the analysts' notes.

### Screens
18. Every amount in a table can be read, in any window from 360 pixels wide. Names, headings and notes wrap and are never cut short, and a table with many columns scrolls sideways under its first.
19. Every change reads from old to new, whatever script a name is in. Its line is drawn from left to right as the label, the old value, the arrow and the new value, each of them whole.

## Other rules that a user would notice

### Amounts and names
- Amounts are whole units of the program's currency, up to 1,000bn, and a share has up to four decimals. Each reinsurer's part of each payment or charge is rounded down.
- An amount can be typed as 45m, 1.2bn, 750k or 45,000,000. A comma only ever marks thousands, so 1,250m is 1.25bn, and 0,750m is refused.
- A storm's loss and a layer's four amounts are read back in full as they're typed, in the program's currency, unless what's typed isn't an amount.
- Names have to differ by more than case, spacing, full-width letters or invisible marks: reinsurers', a program's storms' and layers', and those of one insurer's programs that start in the same year.
- A blank name is refused as an empty one is. One that's already saved still counts, and can be kept when something else is changed or its layer is copied. The list of storms calls such a storm "Unnamed storm".

### Layers
- A layer's annual limit is for the whole layer, so reinsurers that have taken 80% of it pay at most 80% of the limit. There may be gaps between layers.
- A layer's "Most for one storm" is the lesser of its width and its annual limit, whatever this year's storms have used.
- A change to any of a layer's terms is taken as a correction, so every storm of the year is run again. A share can't start or end in the middle of a year.
- A new program can start with a copy of another's layers, with their rates and choices about time. Choosing that program sets the form's currency to its own, and any other is refused. Shares are only copied if the two insurers' names are alike, and the form says what won't be copied.

### Reinstatement premiums
- An empty premium means none, and 0 is a premium that charges nothing. A layer has one to five rates, each a whole percentage from 0 to 200. By default it has just 100%, and isn't "Pro rata as to time".
- Whatever a layer pays is bought back, in the storms' order, until rule 5 stops it. Each width's worth goes at the next rate, and the last rate applies to any further ones.
- A layer's charge for a storm is premium × rate × amount bought back ÷ width, summed over the rates. Pro rata as to time, that's multiplied by the days left, counting the storm's and the program's last, and divided by the days in the program's year. It's worked out exactly, and rounded down once.
- Each reinsurer is due its percentage of a charge. Nobody is due the rest, so the insurer doesn't pay it. The insurer's cost is the loss that it keeps, plus what the reinsurers are due.
- A program's screens show reinstatement terms, premiums and nets only if one of its layers has a premium, and a statement only if one of that reinsurer's has. A participant's first screen gives every program's net if any of its layers has a premium. Downloads always have both columns.

### Storms
- A storm can't be dated later than it's today anywhere in the world. While a date outside the program's year is typed, the preview counts the whole year as left if it's too early, and none of it if it's too late.
- Of two storms on the same day, the one that was entered first comes first, and nobody can swap them. The order can change which storm a payment belongs to, but not what a layer pays for the year. Through rounding, it can move a reinsurer's total by less than one unit for each storm in each of its layers.
- A storm that was entered by mistake is withdrawn, and can be restored. While it's withdrawn, it counts for nothing and can't be revised. Its name stays taken, and whoever enters that is told to restore it.
- An analyst whose revision is outdated is shown what has changed, and can then save their own figure on top of it. If they reload or come back to the form, and the storm has changed since they opened it, what they typed is quoted and not put back.

### What a change shows
- The preview, the history and notices list the reinstatement premiums that moved apart from the loss, with before and after, even once the premium has been removed. Both are compared for each party and storm, over all the layers together. A premium that moved because another storm was changed is marked as a knock-on effect.
- The history and notices word a change to a layer alike, with a heading such as "First was changed". There's a line for each thing that the save changed, or for each term of a layer that was added or removed. The lines show while the amounts are closed, and give each reinsurer's name as it is now.
- A reinsurer that's put on a layer or taken off it gets one line, as in "Alder Re: 25% → 0%", and is told nothing else that the save changed. The heading says that the layer was changed, and has the name that it had while the reinsurer was on it.
- A save that changes a program's insurer or name is one entry, with the old and new words. A storm's own history has only the changes that were made to it, or that moved who bears it or its reinstatement premiums.
- The history gives each author's name as it is now. People choose their own names, so a lead is also shown each author's email address. Analysts don't see each other's addresses.

### Statements
- A statement lists only the storms that reached that reinsurer's layers. It doesn't give a storm's whole loss, though the reinsurer can work out one that ends inside one of its layers.
- A reinsurer sees a program only if it has a share in it, or once owed something under it.

### Forms and invitations
- Enter in "Add a participant" never saves the layer. It picks the highlighted match if there is one, and otherwise does nothing.
- Escape or a click outside a dialog asks before it discards what was typed there. Cancel doesn't ask.
- An invitation's sender is the lead who last sent it. Rule 9 withdraws it even if it had expired. Enabling or promoting the sender doesn't bring it back, but any lead can invite that address afresh.
