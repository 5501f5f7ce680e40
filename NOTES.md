# Notes

## Open questions
The brief is silent on these. Each says what the app does today.

- **Is a layer's annual limit for the whole layer, or for the part that reinsurers have taken?** For the whole layer. If reinsurers have taken 80% of it, they pay at most 80% of the limit.
- **Which of two storms on the same day comes first?** The one that was entered first. It can change which storm a payment belongs to, but not what anyone owes for the year.
- **May a participant see a storm's whole loss?** No. It sees only its own part, though it can work out a loss that ends inside one of its layers.
- **Does a change to a layer reach back over the year?** Yes. It's taken as a correction, so every storm is run again. A share can't start or end in the middle of a year.

## Who may do what
A *program* is one insurer's layers for one year.

- A **lead analyst** sets up reinsurers, programs and layers, invites people and gives them their roles. They can also do all that an analyst can.
- An **analyst** sees every program, and enters, revises and withdraws storms.
- A **participant** works for one reinsurer, and reads that reinsurer's statements. They change nothing but their password.
- Anyone else sees only the sign-in form. Nobody joins without an invitation.

## Rules that always hold
1. A layer never pays more than its width for one storm.
2. A layer never pays more than its annual limit in a year.
3. Storms use up a layer in date order, whatever order they were entered in.
4. Whatever the reinsurers don't owe stays with the insurer. Nothing is lost, and no loss is recovered twice.
5. A program's layers don't overlap, and a layer's shares never add up to more than 100%.
6. A participant sees only its own shares: not who else takes part, their percentages or what they owe, nor any layer or program that it has no share in.
7. A revision that's based on an outdated estimate is refused.
8. Only a lead analyst changes reinsurers, programs, layers or who works for whom. Only analysts and leads change storms.
9. A storm's date is within its program's year.
10. Each change to a storm is recorded, with who made it and what it moved, and that record is never altered.
