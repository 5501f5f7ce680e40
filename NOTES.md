# Notes

## Open questions
There are none.

## Who may do what
A *program* is one insurer's layers for one year.

- A **lead analyst** sets up reinsurers, programs and layers, invites people and gives them their roles. They can also do all that an analyst can. Leads can demote or disable each other, but not themselves.
- An **analyst** sees every program, and enters, revises and withdraws storms. The app is for one team, who may all see every insurer's and reinsurer's figures.
- A **participant** works for one reinsurer, and reads that reinsurer's statements. They change nothing but their own name and password.
- Anyone else sees only the sign-in form. Nobody joins without an invitation.

## Rules that always hold
1. A layer never pays more than its width for one storm.
2. A layer never pays more than its annual limit in a year.
3. Storms use up a layer in date order, whatever order they were entered in.
4. Whatever the reinsurers don't owe stays with the insurer. Nothing is lost, and no loss is recovered twice within a program.
5. A program's layers don't overlap, and a layer's shares never add up to more than 100%.
6. A participant sees only its own shares: not who else takes part, their percentages or what they owe or are due, nor any layer that it has no share in, nor the analysts' notes.
7. A revision that's based on an outdated estimate is refused.
8. Only a lead analyst changes reinsurers, programs, layers or who works for whom. Only analysts and leads change storms.
9. A storm's date is within its program's year.
10. Each change to a storm is recorded, with who made it and what it moved, and that record is never altered. Every reinsurer whose amounts it moved is told, in one notice.
11. Nobody joins by an invitation whose sender has since been disabled or stopped being a lead. README.md gives the limits of this.
12. Copying a program's layers never changes an amount's currency, nor gives a reinsurer a share in another insurer's program.
13. The history shows every recorded change, newest first, even one that moved no money.
14. In a year, no layer buys back more than its annual limit less its width.
15. A layer's premium, at its highest rate, never exceeds its width, and no reinsurer's net for a storm is negative. *Net* is what it owes, less the reinstatement premium that it's due.
16. Premiums never change who bears a loss.
17. Every reinsurer whose reinstatement premium for a storm moves is told, even if what it owes or its net didn't move. It learns nothing of another's, or of a layer that it has no share in.
18. What a notice says of a layer is true of the save that sent it, whatever happens to the layer afterward.
19. Every amount in a table can be read, in any window from 360 pixels wide, whatever the names and notes are.
20. Every change reads from old to new, whatever script a name is in. Its line is drawn from left to right as the label, the old value, the arrow and the new value, each of them whole.

## Other rules that a user would notice
- Amounts are whole units of the program's currency, up to 1,000bn, and a share has up to four decimals. Each reinsurer's part of each payment is rounded down, and the insurer keeps the remainder.
- An amount can be typed as 45m, 1.2bn, 750k or 45,000,000. A comma only ever marks thousands, so 1,250m is 1.25bn, and 0,750m is refused.
- A storm's loss and a layer's four amounts are read back in full as they're typed, in the program's currency. A field that's empty or isn't an amount reads back none. Small amounts are allowed, so 15 is saved as $15.
- Enter in "Add a participant" never saves the layer. It picks the highlighted match if there is one, and otherwise does nothing.
- A layer's annual limit is for the whole layer. If reinsurers have taken 80% of it, they pay at most 80% of the limit.
- A layer's "Most for one storm" is the lesser of its width and its annual limit, whatever this year's storms have used.
- A layer's shares may add up to less than 100%, and there may be gaps between layers. The insurer bears both.
- A program's year runs from its first day to the day before the anniversary. Once it has a storm, its first day and currency are fixed, and it can't be deleted.
- A new program can start with a copy of another's layers. Choosing that program sets the form's currency to its own, and a copy in any other is refused. A lead can still correct the currency until the first storm, and no amount is converted.
- Shares are only copied if the two insurers' names are alike, as names are compared below. Otherwise the form says that they won't be. Changing a program's insurer later leaves its shares as they are.
- A copy keeps each layer's reinstatement rates and its choice about time, for any insurer, but never its premium. The form says so once a program is chosen.
- A layer may have a premium, which is the whole layer's price for the year. Empty means none, and 0 is a premium that charges nothing. It has one to five rates, each a whole percentage from 0 to 200, and by default just 100%. "Pro rata as to time" is off by default.
- Whatever a layer pays is bought back, in the storms' order, until rule 14 stops it. Each width's worth goes at the next rate, and the last rate applies to any further ones.
- A layer's charge for a storm is premium × rate × amount bought back ÷ width, summed over the rates. Pro rata as to time, that's multiplied by the days left, counting the storm's and the program's last, and divided by the days in the program's year. It's worked out exactly, and rounded down once.
- Each reinsurer is due its percentage of a charge, rounded down. Nobody is due the rest, so the insurer doesn't pay it. The insurer's cost is the loss that it keeps, plus what the reinsurers are due.
- An analyst's screens of a program show reinstatement terms, premiums and nets only if one of its layers has a premium. On a statement, only that reinsurer's own layers count. A participant's first screen gives every program's net if any of its layers has a premium. A change that moved a reinstatement premium always shows that, even once the premium has been removed. Downloads always have both columns.
- The preview, the history and notices list the reinstatement premiums that moved apart from the loss, with before and after. Like the loss, they're compared for each party and storm, over all the layers together. One that moved because another storm was changed is marked as a knock-on effect.
- A date outside the program's year can't be saved. While one is typed, the preview counts the whole year as left if it's too early, and none of it if it's too late.
- Of two storms on the same day, the one that was entered first comes first, and nobody can swap them. The order can change which storm a payment belongs to, but not what a layer pays for the year. Through rounding, it can also move a reinsurer's total for the year, by less than one unit of the currency for each storm in each of its layers. The insurer bears the difference.
- A storm can't be dated later than it's today anywhere in the world.
- Names have to differ by more than case, spacing, full-width letters or invisible marks: reinsurers', a program's storms' and layers', and those of one insurer's programs that start in the same year.
- A name of nothing but spaces and invisible marks is refused as an empty one is, for people too. One that's already saved still opens and counts, and can be kept when something else is changed or its layer is copied. The list of storms calls such a storm "Unnamed storm".
- A storm that was entered by mistake is withdrawn, and can be restored. While it's withdrawn, it counts for nothing and can't be revised. Its name stays taken, and whoever enters that is told to restore it.
- An analyst whose revision is outdated is shown what has changed. They can then save their own figure on top of it. If they reload or come back to the form, and the storm has changed since they opened it, what they typed is quoted and not put back.
- The history gives each author's name as it is now. People choose their own names, so a lead is also shown each author's email address. Analysts don't see each other's addresses, so if two people take the same name, only a lead can tell which of them made a change.
- A change to a layer, including its premium, rates or choice about time, is taken as a correction, so every storm of the year is run again. A share can't start or end in the middle of a year.
- The history's entry for a changed layer lists only what changed, as a notice does, whenever it was saved. One for a layer that was added or removed lists its terms.
- A storm's own history has the changes that were made to it, and those that moved who bears it or its reinstatement premiums.
- Changes to layers are in the history from the program's first storm on. So is each save that changes its insurer or name, as one entry with the old and new words. That moves no money, so it sends no notice, and isn't in any storm's own history.
- A participant isn't shown a storm's whole loss. It sees only its own part, though it can work out a loss that ends inside one of its layers.
- A statement lists only the storms that reached that reinsurer's layers, and only the changes that moved its amounts.
- A notice about a layer is headed as the history heads that change, as in "First was changed". It has a line for each thing that the save changed, in the history's words and order, or for each term of a layer that was added or removed. The lines show while its amounts are closed.
- The only share in a notice is the reinsurer's own. As in the history, that line has the reinsurer's name as it is now.
- A reinsurer that's put on a layer or taken off it gets one line, as in "Alder Re: 25% → 0%", and is told nothing else that the save changed. The heading says that the layer was changed, and has the name that it had while the reinsurer was on it.
- A notice that an earlier release saved keeps the heading "A layer's terms were changed", and has no lines.
- A reinsurer sees a program only if it has a share in it, or once owed something under it. So one that was put on a program by mistake, and owed something meanwhile, keeps the program's title and its notices, which have storms' names and dates, and its old amounts.
- A table's names, headings and notes wrap, and are never cut short. One with many columns scrolls sideways, under its first.
- Escape or a click outside a dialog asks before it discards what was typed there. Cancel doesn't ask.
- An invitation's sender is the lead who last sent it. When they're disabled or given another role, it's withdrawn, even if it had expired. Enabling or promoting them doesn't bring it back, but any lead can invite that address afresh.
- A reinsurer can be renamed, but not removed.
