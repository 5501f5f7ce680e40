# Notes

## Open questions
None.

## Who may do what
A *program* is one insurer's layers for one year.

- A **lead analyst** sets up reinsurers, programs and layers, invites people and gives them their roles. They can also do all that an analyst can. Leads can demote or disable each other, but not themselves.
- An **analyst** sees every program, and enters, revises and withdraws storms. The app is for one team, who may all see every insurer's and reinsurer's figures.
- A **participant** works for one reinsurer, and reads that reinsurer's statements. They change nothing but their own name and password.
- Anyone else sees only the sign-in form. Nobody joins without an invitation.

## Rules that always hold
1. A layer never pays more than its width for one storm.
2. A layer never pays more than its annual limit in a year.
3. Storms use up a layer in date order, whatever order they were entered in.
4. Whatever the reinsurers don't owe stays with the insurer. Nothing is lost, and no loss is recovered twice.
5. A program's layers don't overlap, and a layer's shares never add up to more than 100%.
6. A participant sees only its own shares: not who else takes part, their percentages or what they owe, nor any layer that it has no share in, nor the analysts' notes.
7. A revision that's based on an outdated estimate is refused.
8. Only a lead analyst changes reinsurers, programs, layers or who works for whom. Only analysts and leads change storms.
9. A storm's date is within its program's year.
10. Each change to a storm is recorded, with who made it and what it moved, and that record is never altered. Every reinsurer whose amounts it moved is told.
11. Nobody joins by an invitation whose sender has since been disabled or stopped being a lead. README.md gives the limits of this.
12. Copying a program's layers never changes an amount's currency, nor gives a reinsurer a share in another insurer's program.
13. The history shows every recorded change, newest first, even one that moved no money.

## Other rules that a user would notice
- Amounts are whole units of the program's currency, up to 1,000bn, and a share has up to four decimals. Each reinsurer's part of each payment is rounded down, and the insurer keeps the remainder.
- An amount can be typed as 45m, 1.2bn, 750k or 45,000,000. A comma only ever marks thousands, so 1,250m is 1.25bn, and 0,750m is refused.
- A layer's annual limit is for the whole layer. If reinsurers have taken 80% of it, they pay at most 80% of the limit.
- A layer's shares may add up to less than 100%, and there may be gaps between layers. The insurer bears both.
- A program's year runs from its first day to the day before the anniversary. Once it has a storm, its first day and currency are fixed, and it can't be deleted.
- A new program can start with a copy of another's layers. Choosing that program sets the form's currency to its own, and a copy in any other is refused. A lead can still correct the currency until the first storm, and no amount is converted.
- Shares are only copied if the two insurers' names are alike, as names are compared below. Otherwise the form says that they won't be. Changing a program's insurer later leaves its shares as they are.
- Of two storms on the same day, the one that was entered first comes first, and nobody can swap them. The order can change which storm a payment belongs to, but not what a layer pays for the year. Through rounding, it can also move a reinsurer's total for the year, by less than one unit of the currency for each storm in each of its layers. The insurer bears the difference.
- A storm can't be dated later than it's today anywhere in the world.
- Names have to differ by more than case, spacing, full-width letters or invisible marks: reinsurers', a program's storms' and layers', and those of one insurer's programs that start in the same year.
- A name of nothing but spaces and invisible marks is refused as an empty one is, for people too. One that's already saved still opens and counts, and can be kept when something else is changed or its layer is copied. The list of storms calls such a storm "Unnamed storm".
- A storm that was entered by mistake is withdrawn, and can be restored. While it's withdrawn, it counts for nothing and can't be revised. Its name stays taken, and whoever enters that is told to restore it.
- An analyst whose revision is outdated is shown what has changed. They can then save their own figure on top of it. If they reload or come back to the form, and the storm has changed since they opened it, what they typed is quoted and not put back.
- The history gives each author's name as it is now. People choose their own names, so a lead is also shown each author's email address. Analysts don't see each other's addresses, so if two people take the same name, only a lead can tell which of them made a change.
- A change to a layer is taken as a correction, so every storm of the year is run again. A share can't start or end in the middle of a year.
- A storm's own history has the changes that were made to it, and those that moved who bears it.
- Changes to layers are in the history from the program's first storm on. So is each save that changes its insurer or name, as one entry with the old and new words. That moves no money, so it sends no notice, and isn't in any storm's own history.
- A participant isn't shown a storm's whole loss. It sees only its own part, though it can work out a loss that ends inside one of its layers.
- A statement lists only the storms that reached that reinsurer's layers, and only the changes that moved its amounts.
- A reinsurer sees a program only if it has a share in it, or once owed something under it. So one that was put on a program by mistake, and owed something meanwhile, keeps the program's title and its notices, which have storms' names and dates, and its old amounts.
- Escape or a click outside a dialog asks before it discards what was typed there. Cancel doesn't ask.
- An invitation's sender is the lead who last sent it. When they're disabled or given another role, it's withdrawn, even if it had expired. Enabling or promoting them doesn't bring it back, but any lead can invite that address afresh.
- A reinsurer can be renamed, but not removed.
