# Reviews

## 2027-01-07, at db4fb01
**No bug found.** All of this was tried over HTTP, on the built program and Postgres:
- 21,000 random changes to 150 competitions, through two copies of the server, with 6,000 of them
  sent eight at a time. The rules, the flights' flags and the three downloads were checked against a
  separate model, as was the answer to each new panel that didn't race. A kill and restart lost nothing.
- 6,800 days built around a known plan, with 4 to 40 judges and up to three sessions. Many had no
  table to spare, and conflicts for every judge. The draw refused none, so the miss that README.md
  warns of wasn't seen.
- 2,000 entries, 300 judges, 200 categories and 20 sessions, with the longest names for the last two,
  under 42 mixes of sizes, conflicts and absences. The slowest draw took 1.1 s, and a new panel 0.2 s.
- Strangers, odd ids and bodies, reused idempotency keys, and names with formulas, quotes, line breaks,
  NULs and emoji.
- Odd addresses, and a mail relay that refuses, stalls or defers. Other people's codes still went out.
  A deferred one came five minutes later, across a restart.

### For the owner to decide
The program does these as NOTES.md says, but each could hurt on the day. The first three start from
flights of 2 to 4, panels of 2, and the sessions AM and PM. Ann and Bob have three stouts in AM, and Di
and Ed are spare.

1. **A judge who leaves partway can't be replaced.** One stout is scored, and the organizer withdraws
   Bob. Setting the panel to Ann and Ed gets 409 `judged`. So the organizer has to erase real scores,
   or else the other stouts need scores in Bob's name. This is the open question in NOTES.md.
2. **Lowering the minimum doesn't free a short flight.** Both sessions have begun, and two stouts are
   withdrawn. The organizer sets `min_flight` to 1, and the panel to Di and Ed. The flight is now big
   enough, but scores still get 409 `needs_rerun`, and a rerun gets 409 `too_few_sessions`. Withdrawing
   the marked stout a second time frees it, though no reply says so. Should the lower minimum be enough?
3. **A judge who goes home holds up scores that are still on paper.** Both sessions have begun, and
   Bob withdraws before any of the morning's scores are keyed in. They get 409 `needs_rerun`, even from
   the organizer. A new panel would put them in another judge's name, so Bob has to offer again.
4. **A lone organizer can't correct scores in a category that they entered.** A judge keys in 3 for
   33. Their correction gets 409 `already_scored`, and the organizer gets 403 `own_category` for
   correcting or erasing it. It takes a second organizer, who can only be added by starting the server.
5. **Two judges can't trade tables in a session unless someone is spare.** Either half of the trade
   gets 409 `double_booked`. This too is in NOTES.md's open question.
6. **A judge can be seated at their own beer if someone else entered it.** Flo enters a beer with Ann
   as its `brewer`, as a co-brewer might. Ann lists no categories, and is drawn to judge it. Conflicts
   go by the account that entered a beer, so only Ann's own `entered` would have stopped that.
