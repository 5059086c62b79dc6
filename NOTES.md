# Notes

## Open questions
None.

## Rules that must always hold
1. Nobody enters a beer or judges until they have confirmed their address. One that comes from the
   server's settings counts as confirmed.
2. Only an organizer, or the server's settings, makes someone an organizer.
3. An entry stays as it was registered until its entrant or an organizer withdraws it. New settings
   remove no entry that wasn't withdrawn.
4. Once there are flights, every entry is in exactly one, and every flight holds between the minimum
   and the maximum number of entries.
5. No judge sits at a flight with a category that they have an entry in.
6. No flight is drawn or given a new panel, and no scores are keyed in or corrected at it, unless at
   that moment one of its panel is ranked and none of them lists one of its categories.
7. Each new panel has exactly `panel_size` judges, and none of them has withdrawn or is away from its
   session.
8. Only an organizer sets a panel, and that changes no other flight and moves no entry.
9. With sessions, every flight is in exactly one, and no judge sits at two flights in the same one. No
   flight is drawn into a session that has begun, though a panel may be set by hand there.
10. A session that stays in the list begins or reopens only by a request that gives `sessions_begun`.
11. A judged flight keeps its entries, its panel and its session.
12. An entry's score is the rounded mean of its whole panel's scores, which are within the spread.
13. An entry's scores change only when they're keyed in or erased, and so never by a rerun, an offer or
    new settings. Only an organizer changes scores that have been keyed in, and nobody keys in or erases
    any in a category that they entered.
14. A barred member can't offer, be newly seated or key in scores as a judge, and only an organizer
    makes or lifts a bar.
15. Judging is blind: a judge is shown an entry's number and category, and not its brewer or its name.

## Other rules
These add to what SPEC.md and README.md say.

### Accounts
- No password can be changed or reset, and no organizer can be removed, except by editing the database.
- A member who's made an organizer keeps their password, tokens, entries, offers and bars. They can
  then do all that any organizer can, which includes appointing others and lifting their own bar.

### Entries
- Entering needs nobody's consent, and an organizer can only withdraw entries one at a time.
- Bottles are numbered in the order of registration, so a judge could guess that neighbors share a
  brewer. An organizer who judges sees everything.
- An entry that's marked as withdrawn still counts as its entrant's when a panel is set by hand. A lower
  `min_flight` removes those that each flight can spare, lowest number first, and no other setting does.

### The draw
- A draw keeps the order of the organizer's list, even if that splits a category that could have stayed
  whole. Within that, it mixes as few categories as it can, then uses as few flights as it can, and then
  evens out their sizes. If conflicts rule that order out, it tries others, which needn't be near it.
- With sessions, it keeps that grouping if it fits the open ones. If not, it makes fewer, fuller flights,
  in the list's order and by the same preferences. It then fills the earliest sessions, and then spreads
  the judges' work. It never mixes categories just to finish early. If conflicts rule out the even cuts,
  it tries less even ones and other orders, which needn't make fewer flights.
- A refused draw changes nothing, and says whether the sizes, the judges or the sessions are the cause.
  The first two come first, and take no account of who's away or busy. So a rerun is refused if too few
  entries are left to make a flight.

### Judges
- An offer is stored whatever it means for the judge's flights. Being away from a judged flight's
  session changes nothing there.
- A judge who has withdrawn keys in no scores until they offer again, unless they're an organizer. Their
  offer is kept only while they have a seat. For that long its rank, categories and absences still count,
  and it takes one of the places for judges. Once it's gone, only their own entries keep them from a
  category's scores.
- A judge who's replaced by hand keeps their offer and their other seats, and isn't barred.
- A dispute leaves no trace once it ends. If it ends because the last scores are erased, the flight waits.
- A bar outlasts reruns, discards and the judge's offer. It takes none of the places for judges, and
  leaves their entries and any rights as an organizer alone. A member who has no offer can't be barred,
  and the request gets 404. A barred judge can't correct their offer, so can't start or end a dispute.
  An organizer may still key in their scores from paper.

### Settings
- Changing `panel_size` affects only later draws, and panels that are set later. Any other change is
  refused if the categories or sessions in use, the flights or the scores wouldn't fit it, which is
  judged before any withdrawn entry is removed. So sessions can't be added while there are flights that
  have none.
- `sessions_begun` may go up or down, and changes nothing else. A missing count is the last reason to
  refuse a list of sessions.
- Flights and offers keep their sessions by exact name, so the list may be reordered, and "am" in place
  of "AM" is a new session. A new one has begun if it falls within the count, even if the request leaves
  `sessions_begun` out.

### Limits
- A competition has at most 200 categories, 20 sessions, 300 judges and 2,000 entries, with 100 for each
  entrant. A flight has at most 100 entries, and a panel 10 judges.
- Names have up to 100 characters, and qualifications 1,000. Two categories, or two sessions, can't
  differ only by case, or by spaces at their ends.
