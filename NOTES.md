# Notes

## Open questions
The spec leaves these open. Each has the answer that the program gives today.
- **May a judge sit at more than one table?** Yes. The spec has no sessions or times, so the work is
  spread over the judges, and the organizer decides when each flight is poured.
- **What if a withdrawal would take a flight below the minimum?** The entry is marked as withdrawn
  but keeps its place, and the flight can't be scored until the organizer reruns the grouping.
- **When is a flight "already judged"?** As soon as one of its entries has scores.
- **Who is a "ranked" judge?** One whose rank is recognized or higher, on the BJCP's ladder. Judges
  state their own rank.

## Rules that must always hold
1. Nobody enters a beer or judges until they have confirmed their address.
2. Once there are flights, every entry is in exactly one.
3. Every flight holds between the minimum and the maximum number of entries.
4. Every panel has a ranked judge.
5. No judge sits at a flight with a category that they entered, whether they listed it or not.
6. An entry's score is the rounded mean of its whole panel's scores, which are within the spread.
7. A flight that has been judged keeps its entries and its panel, and a rerun keeps its scores.
