# Notes

## Open questions
None.

## Rules that must always hold
1. Nobody enters a beer or judges until they have confirmed their address. One that comes from the
   server's settings counts as confirmed.
2. Once there are flights, every entry is in exactly one.
3. Every flight holds between the minimum and the maximum number of entries.
4. No flight is drawn or given a new panel, and no scores are keyed in or corrected at it, unless at
   that moment one of its panel is ranked and none of them lists one of its categories.
5. No judge sits at a flight with a category that they have an entry in.
6. An entry's score is the rounded mean of its whole panel's scores, which are within the spread.
7. A flight that has been judged keeps its entries and its panel, and a rerun keeps its scores.
8. An entry stays as it was registered until its entrant or an organizer withdraws it.
9. An entry's scores change only when they're keyed in or erased. Only an organizer can change scores
   that have been keyed in, and nobody keys in or erases any in a category that they entered.
10. Each new panel has exactly `panel_size` judges, and none of them has withdrawn.
11. Judging is blind: a judge is shown an entry's number and category, and not its brewer or its name.
12. A barred member can't offer, be newly seated or key in scores as a judge, and only an organizer
    makes or lifts a bar.
13. Nothing that a judge says about themselves changes a recorded score.
14. With sessions, every flight is in exactly one, and no judge sits at two flights in the same one.
15. No flight is drawn into a session that has begun, or that one of its panel is away from. A panel
    may be set by hand in a session that has begun, but never with a judge who's away from it.
16. A judged flight keeps its session.
17. Only an organizer sets a panel.
18. Setting a panel changes no other flight, and moves no entry.
19. Only an organizer, or the server's settings, makes someone an organizer.
20. New settings remove no entry that wasn't withdrawn, and change no score.
21. A session that stays in the list begins or reopens only by a request that gives `sessions_begun`.

## Other rules
- Every organizer may run every competition on the server.
- A member who's made an organizer keeps their password, tokens, entries, offers and bars. They can
  then do all that any organizer can, which includes appointing others and lifting their own bar.
- Keeping the order of the organizer's list, a draw mixes as few categories as it can, then uses as
  few flights as it can, and then evens out their sizes. If conflicts rule that order out, it tries
  others. It may rarely refuse a draw that's possible, when a few judges have entered many categories.
- With sessions, a draw keeps that grouping if it fits the open ones. If not, it makes fewer, fuller
  flights, by the same preferences. It then fills the earliest sessions, and then spreads the judges'
  work. It never mixes categories just to finish early. If conflicts rule out the even cuts, it tries
  less even ones and other orders, which needn't make fewer flights.
- A refused draw changes nothing, and says whether the sizes, the judges or the sessions are the
  cause. The first two come first, and take no account of who's away or busy.
- A rerun keeps each judged flight, and each flight of a begun session that doesn't need a rerun. It
  redraws the rest, under the lowest numbers that are free, so reprint the sheets.
- A judge who's replaced by hand keeps their offer and their other seats, and isn't barred. One who
  had withdrawn leaves the judges' list with their last seat, and any bar stays.
- Changing `panel_size` affects only later draws, and panels that are set later. Any other change of
  settings is refused if the categories or sessions in use, the flights or the scores wouldn't fit it.
  So sessions can't be added while there are flights that have none. `sessions_begun` may go up or
  down, and changes nothing else.
- A session is known by its exact name, so "am" in place of "AM" is a new session. A new one has begun
  if it falls within the count, even if the request leaves `sessions_begun` out.
- An entry whose flight can spare it is removed as soon as it's withdrawn.
- When `min_flight` is lowered, each flight loses as many of its withdrawn entries as it can now spare,
  lowest number first. Whether the new settings fit is judged before any is removed. No other change of
  settings removes one.
- A judge's withdrawal holds up their unjudged flights until a rerun or a new panel, and they can key
  in no more scores. Offering to judge again undoes it, unless they're barred.
- A judge's new `away` is stored whatever their seats, and an offer that leaves it out clears it. Being
  away from an unjudged flight's session holds it up until a rerun, a new panel or a corrected offer.
  At a judged flight it changes nothing.
- An organizer may key in scores at a flight that's held up only by judges who have withdrawn or are
  away, unless its session is still open. That includes a barred judge's, and a competition without
  sessions. The scores are in that panel's names, and the flight is then judged like any other. Until
  then it needs a rerun, so a rerun redraws it, and its other judges can't key anything in.
- An organizer who withdraws someone else's offer also bars them from judging that competition. The
  bar outlasts reruns and discards, and leaves their entries and any rights as an organizer alone.
  While it lasts they're shown no flights, unless they're an organizer. Their panels' scores and places
  stay, and are marked in the downloads, whoever keyed them in.
- A flight is disputed while it has scores, and one of its panel lists one of its categories or none
  of them is ranked. Judges who have withdrawn still count for that. It takes no scores from anyone,
  but keeps those that it has, and its entries keep their places. The dispute ends when a corrected
  offer makes the panel qualify, or when the last of its scores is erased. In that second case the
  flight waits for a rerun or a new panel.
- Points are whole numbers from 0 to 100.
- Places are by recorded score within each category, and equal scores share a place.
- A competition has at most 200 categories, 20 sessions, 300 judges and 2,000 entries, with 100 for
  each entrant. A flight has at most 100 entries, and a panel 10 judges. Names have up to 100
  characters, and qualifications 1,000. Two categories, or two sessions, can't differ only by case, or
  by spaces at their ends.

### Decided by the owner
The spec left these open, and the owner has confirmed each answer.
- **Should each judge confirm their own score?** They don't. Any one of the panel keys in everyone's.
- **Can an organizer be removed, or their password changed?** No, so a leaked password stays good
  until the database is edited.
- **May a judge sit at more than one table?** Yes, but only at one in each session. Without sessions,
  the work is spread over the judges, and the organizer decides when each flight is poured.
- **What if a withdrawal would take a flight below the minimum?** The entry is marked as withdrawn
  but keeps its place, and the flight can't be scored until the organizer reruns the grouping, or
  lowers the minimum far enough. If too few unjudged entries are left for a flight, the rerun is refused.
- **When is a flight "already judged"?** As soon as one of its entries has scores. Its entries can't
  be withdrawn then, and it keeps its panel even if a judge leaves, so its other entries still need a
  score in that judge's name. To redraw it, the organizer has to erase its scores. A table that's
  tasting but has keyed nothing in isn't judged, so a rerun may change it unless its session has
  begun.
- **Which small categories share a table?** Neighbors in the organizer's list, even if that splits a
  category that could have stayed whole. For flights of 6 to 8, categories of 2, 8 and 4 entries make
  two mixed flights, where listing them as 2, 4 and 8 makes one.
- **Who is a "ranked" judge?** One whose rank is recognized or higher, on the BJCP's ladder. Judges
  state their own rank, and any member may offer to judge, so the organizer should read the list
  before a draw.
- **May a beer be entered after the draw?** No, unless the organizer discards the flights first.
- **Are results held back until the end?** No. An entrant sees their own score once it's keyed in.
- **How blind is judging?** A judge isn't told whose a beer is, but could guess. Bottles are numbered
  in the order of registration, so neighbors often share a brewer, and a judge knows that nobody on
  their panel entered its categories. An organizer who judges sees everything.
- **May an organizer who has withdrawn as a judge still key in scores?** Yes, as an organizer. The
  categories that they listed go with their offer, and only their own entries then rule them out.
- **Should entering need the organizer's consent?** It doesn't, so someone with 20 addresses could
  fill a competition. The organizer can only withdraw their entries one at a time.
- **What if someone forgets their password?** The spec has no reset, so there's none.
- **What if a judge's new offer disqualifies the panel of a flight that has no scores?** The offer is
  stored, and the flight takes no scores until a rerun, a new panel or a corrected offer.
- **Should a dispute leave a trace once it ends?** It doesn't. A judge who lists a category can take
  it off again, and their flight goes on, so the organizer only sees the dispute while it lasts.
- **Should a barred judge be able to tell of a conflict?** They can't, since all their offers are
  refused. So a judged flight that they sit at isn't stopped, and one that they had disputed stays so
  until its scores are erased, or the bar is lifted and they correct their offer.
- **Can a member who has no offer be barred?** No. Withdrawing a judge who left and has no seat gets
  404, so the organizer has to wait until they offer again.
- **Does a barred judge who still has a seat count toward the 300?** Yes, as any withdrawn judge with a
  seat does. The bar itself takes no place, so theirs is free once they have no seat.
- **May sessions be reordered once some have begun?** Yes. Flights and offers keep their sessions by
  name, but `sessions_begun` counts from the top of the new list. So a list that would begin or reopen
  a session that's also in the old one is refused, after any other refusal, unless it comes with the count.
- **May fuller flights leave the list's order, to mix fewer categories?** They don't, as with any
  small categories. Categories of 3, 6 and 3 entries at two tables of 6 make two mixed flights, where
  listing them as 3, 3 and 6 makes one.
- **Does a withdrawn judge's `away` keep a session in use?** Yes, while they have a seat, just as the
  categories that they listed stay in use.
- **May a panel be set by hand against the rules above?** No. It gets 409, after its other refusals,
  in this order:
  - `judged`, if the flight has scores and the panel isn't the one that it has, in the same order
    (rule 7). So a judge who leaves partway is replaced only once the flight's scores are erased.
  - `own_category`, if one of them has an entry in one of its categories, or lists one (rules 4 and
    5). A withdrawn entry counts while it waits for a rerun.
  - `double_booked`, if one of them sits at another flight in its session (rule 14). So two judges
    can trade tables in a session only by way of a spare one.
- **Must a draw that leaves the list's order stay near it?** No. So one conflict can change which
  styles share every table.
- **Is someone who's named as a beer's `brewer` kept from judging it?** Not by that. A person is known
  only by their account, so a second address also gets round a bar and the rules on one's own categories.
