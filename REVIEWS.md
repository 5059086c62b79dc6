# Reviews

## 2027-01-07, at db4fb01
**No bug found.** All of this was tried over HTTP, on the built program and Postgres:
- 21,000 random changes to 150 competitions, through two copies of the server, with 6,000 of them
  sent eight at a time. The rules, the flights' flags and the three downloads were checked against a
  separate model, as was the answer to each new panel that didn't race. A kill and restart lost nothing.
- 6,800 days built around a known plan, with 4 to 40 judges and up to three sessions. Many had no
  table to spare, and conflicts for every judge. The draw refused none, so the miss that README.md
  warns of wasn't seen.
- 2,000 entries, 300 judges, 200 categories and 20 sessions, with the longest names for the last two,
  under 42 mixes of sizes, conflicts and absences. The slowest draw took 1.1 s, and a new panel 0.2 s.
- Strangers, odd ids and bodies, reused idempotency keys, and names with formulas, quotes, line breaks,
  NULs and emoji.
- Odd addresses, and a mail relay that refuses, stalls or defers. Other people's codes still went out.
  A deferred one came five minutes later, across a restart.

### For the owner to decide
The program does these as NOTES.md says, but each could hurt on the day. The first three start from
flights of 2 to 4, panels of 2, and the sessions AM and PM. Ann and Bob have three stouts in AM, and Di
and Ed are spare.

1. **A judge who leaves partway can't be replaced.** One stout is scored, and the organizer withdraws
   Bob. Setting the panel to Ann and Ed gets 409 `judged`. So the organizer has to erase real scores,
   or else the other stouts need scores in Bob's name. This is the open question in NOTES.md.
2. **Lowering the minimum doesn't free a short flight.** Both sessions have begun, and two stouts are
   withdrawn. The organizer sets `min_flight` to 1, and the panel to Di and Ed. The flight is now big
   enough, but scores still get 409 `needs_rerun`, and a rerun gets 409 `too_few_sessions`. Withdrawing
   the marked stout a second time frees it, though no reply says so. Should the lower minimum be enough?
3. **A judge who goes home holds up scores that are still on paper.** Both sessions have begun, and
   Bob withdraws before any of the morning's scores are keyed in. They get 409 `needs_rerun`, even from
   the organizer. A new panel would put them in another judge's name, so Bob has to offer again.
4. **A lone organizer can't correct scores in a category that they entered.** A judge keys in 3 for
   33. Their correction gets 409 `already_scored`, and the organizer gets 403 `own_category` for
   correcting or erasing it. It takes a second organizer, who can only be added by starting the server.
5. **Two judges can't trade tables in a session unless someone is spare.** Either half of the trade
   gets 409 `double_booked`. This too is in NOTES.md's open question.
6. **A judge can be seated at their own beer if someone else entered it.** Flo enters a beer with Ann
   as its `brewer`, as a co-brewer might. Ann lists no categories, and is drawn to judge it. Conflicts
   go by the account that entered a beer, so only Ann's own `entered` would have stopped that.

## 2027-01-07, at e3e4089
**No bug found.** This review looked where the one above didn't, on the built program and Postgres.
For speed, the entries and offers of the generated days, and the largest size's entries and scores,
were put in by SQL.
- Upgrades from three older builds (7e5d06d, 2c0cb3c and 2b8692d), each with 40 competitions left in
  mid-judging. The lists, downloads, logins, an unused code and an idempotency key all carried over,
  and each old build then refused to start.
- 900 entries and their scores through two servers, retried under idempotency keys, while the database's
  connections were cut 22 times and a server was stopped or killed 12 times. None was lost or doubled.
- 5,600 random days, with up to 200 judges and six sessions, and 13,000 reruns after scores, withdrawals
  and begun sessions. No rerun was refused, and repeating a first draw gave the same flights. The search
  refused 124 first draws, and went on refusing them with other orders of the list or a higher minimum.
  Two of those were checked by hand, and were impossible.
- The judges' work on 469 days, against the best seating of the same tables. The busiest judge had as
  few flights as possible on all but two days, which had no sessions, and there had one more.
- The largest size with 2,000 scored flights, panels of 10, and every judge listing 198 categories of
  100 characters, mostly emoji. The slowest timed request took 0.6 s. 100 judges who keyed in at once,
  among 2,000 entries, were all served in 1.4 s.
- Four servers starting at once on an empty database; racing sign-ups; expired, reused and borrowed
  codes; logging out across servers; paging; odd changes of settings; names that look like times or
  numbers in the downloads; and README.md's example.

### For the owner to decide
These break no rule in NOTES.md, but could hurt. They're in addition to the six above.

1. **A second address gets round a bar, and round the rule on a judge's own beer.** Bob enters a stout,
   offers to judge, and is barred. He signs up again as `bob+2@example.com`, which usually reaches the
   same mailbox, and offers. He's drawn to judge the stouts, and keys in 50 for his own. Both rules go
   by the account, so only reading the judges' list before a draw would catch him.
2. **Nothing in the downloads shows that a barred judge gave scores.** Bob keys in 0 for himself and
   Ann, and the organizer then bars him. The 0 keeps its place in the results, and `note` is empty there
   and in the sheets. Bob can also still read that flight's scores, including those keyed in later.
3. **One conflict can scramble which styles share every table.** The list is Lager, Pilsner, Porter,
   Stout, Cider, Perry, Mead and Melomel, with two entries each, flights of 4 and panels of 1. While
   only Ann lists Lager, each table has two neighbors. Once Bob, the other judge, lists Pilsner, the
   tables are Pilsner with Cider, Lager with Perry, Stout with Melomel, and Porter with Mead. The ciders
   and the meads could have stayed together. Should other orders keep as near to the list as they can?
4. **Dropping a session that has begun begins the next one.** The sessions are Fri, AM and PM, with
   `sessions_begun` 1 and nothing in Fri. Setting them to AM and PM gets 204, and AM now counts as begun.
   If the only ranked judge is away from PM, the draw gets 409 `too_few_sessions`. Lowering the count
   mends it, but NOTES.md warns only of putting a session in front.
5. **A member can't be made an organizer.** Starting the server with Ann's address as `ORGANIZER_EMAIL`
   only logs a warning, and she still gets 403. README.md says so, but it means that the second
   organizer whom the earlier review's fourth case calls for needs an address that has no account.
