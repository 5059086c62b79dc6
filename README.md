# Homebrew Competition Flights

An HTTP service on Postgres that runs judged homebrew competitions. Entrants and judges sign up with
a mailed code. The organizer draws flights by style, each with a panel that has a ranked judge and
nobody who entered its categories. If the day has sessions, the draw plans those too. Scores are keyed
in per entry, and the flight sheets, schedule and results download as CSV. NOTES.md has the rules, and
the choices that were made where the spec is silent.

**A person is known only by their account,** whatever a beer's `brewer` says. A second address, even
bob+2@example.com, gets round a bar, and round the rules on one's own categories. So read the judges'
list before a draw.

## Running it
Postgres 14 or later has to be installed. This builds the server and runs it on a development
database, at http://127.0.0.1:8080:

    stet build
    export SMTP=log MAIL_FROM=club@example.com
    export ORGANIZER_EMAIL=boss@example.com ORGANIZER_PASSWORD='a long secret'
    kit/bin/with-database tmp/main

`SMTP=log` prints each mail instead of sending it. In production, build with `stet release`, and set:

| Setting | What it is |
|-|-|
| `DATABASE_URL` | The Postgres database. Several copies of the server can share it |
| `SMTP`, `SMTP_LOGIN` | The mail relay's `HOST:PORT`, and `user:password@HOST` if it needs a login |
| `MAIL_FROM` | The address that codes are sent from |
| `ORGANIZER_EMAIL`, `ORGANIZER_PASSWORD` | An organizer to add at startup. An address that already has an account is left as it is, so use `PUT /organizers` for that |
| `HOST`, `PORT`, `HOSTS` | Where it listens, and the names that it answers to |
| `STET_BEHIND_PROXY` | `https`, behind a proxy. Without it, all callers share one limit on codes and wrong passwords |

A build from before there were sessions would ignore them, and its draws would break their rules. Stop
any copies of it before you start this one, after which it won't start on that database again.

## A small competition
The organizer enters the one beer here, to keep it short. The server prints Jo's code.

    api() { token=$1 method=$2 path=$3; shift 3
            curl -sS -X "$method" "127.0.0.1:8080$path" ${token:+-H "Authorization: Bearer $token"} ${1:+--json "$1"}; }
    field() { python3 -c "import json, sys; print(json.load(sys.stdin)['$1'])"; }

    BOSS=$(api '' POST /login '{"email":"boss@example.com","password":"a long secret"}' | field token)
    api $BOSS POST /competitions '{"name":"Spring Cup","categories":["Lager","Stout"],
      "min_flight":1,"max_flight":8,"panel_size":1,"max_spread":7}'
    api $BOSS POST /competitions/1/entries '{"brewer":"Pat","beer":"Night Shift","category":"Stout"}'

    api '' POST /codes '{"email":"jo@example.com"}'
    read -r CODE
    REPLY=$(api '' POST /signup '{"email":"jo@example.com","code":"'$CODE'","password":"another secret"}')
    JO=$(echo $REPLY | field token) JO_ID=$(echo $REPLY | field id)
    api $JO PUT /competitions/1/judges/me '{"name":"Jo","rank":"certified","entered":["Lager"]}'

    api $BOSS POST /competitions/1/flights
    api $JO GET /competitions/1/flights
    api $JO PUT /competitions/1/entries/1/scores '{"scores":[{"judge":"'$JO_ID'","points":38}]}'
    api $BOSS GET /competitions/1/results.csv

## Sessions
Give a competition `sessions`, such as `["AM","PM"]`, in order of time, and have judges put those that
they can't attend in `away`. The draw then gives each flight a session, and a panel who are there and
at no other flight then. It makes fewer, fuller flights only if the usual ones don't fit, and fills
the earliest sessions first. The schedule shows who's spare.

Raise `sessions_begun` as each session starts. A rerun then draws nothing into it, and keeps its
flights even if they have no scores, apart from any that has `needs_rerun`.

The count is from the top of the list, so send it along when you drop or move a session that has begun.
Without it, a list that would begin or reopen one of the old sessions gets 409 `sessions_begun_needed`.

A session holds one flight for each ranked judge who's there, as far as the judges make whole panels.
If nothing fits, the draw answers 409 `too_few_sessions`. Add a session or judges, or raise
`max_flight`.

**A draw can miss a plan that exists.** That never happens if no judge has listed or entered a
category. With conflicts it searches for a few seconds at most, and may rarely refuse a day that's
possible, or settle for a later or more mixed one. That takes a tight day, as when nearly all the
ranked judges have entered the same popular styles. It missed none in tests at a club's size: up to 40
judges, half of whom had entered three styles each, and two tables to spare.

## When a judge goes home
If a judge tastes a flight and then withdraws, or says that they're away, it has `needs_rerun` until
its first scores are keyed in. An organizer can key those in from the paper, in that panel's names, once
its session has begun or if there are no sessions. Do that before any rerun, which would redraw it.

## Setting a panel by hand
When a judge doesn't turn up, send the whole new panel for their table, and reprint its sheet:

    api $BOSS PUT /competitions/1/flights/1/panel '{"judges":["'$JO_ID'"]}'

The flight keeps its number, entries and session, even one that has begun. It then has `needs_rerun`
only if it's short of entries, which means that it holds one that's marked as withdrawn. Lowering
`min_flight` removes those that it can then spare. A later rerun treats the flight like any other, so
may undo the choice.

After 403 and 404, these are the refusals, in order:

| Refusal | When |
|-|-|
| 400 `wrong_panel` | It isn't exactly `panel_size` different ids |
| 409 `unavailable` | One of them has no offer, has withdrawn, or is away from the flight's session |
| 409 `no_ranked_judge` | None of them is ranked |
| 409 `judged` | The flight has scores, and this would change its panel or their order. Erase the scores first |
| 409 `own_category` | The flight has no scores, and one of them has entered or listed one of its categories |
| 409 `double_booked` | One of them sits at another flight in that session. Replace them there first |

## Routes
Bodies are JSON. A refusal has an `error` in words, and often a `code`. `…` is `/competitions/:id`.
A change to a competition may have an `Idempotency-Key` header, so that a retry isn't done twice.

| Route | Who | What it does |
|-|-|-|
| `POST /codes` | Anyone | Mails a code to `email` |
| `POST /signup` | Anyone | Takes `email`, `code` and `password`, and returns an `id` and a bearer `token` |
| `POST /login`, `POST /logout` | Members | Starts a session from `email` and `password`, or ends it |
| `PUT /organizers` | Organizer | Makes the member with that `email` an organizer at once, ignoring case, or answers 404. They then see who brewed what in every competition, and it can't be undone |
| `GET /competitions`, `GET …` | Anyone | Lists competitions, in pages by `after` and `limit`, or shows one's settings |
| `POST /competitions`, `PATCH …` | Organizer | Sets `name`, `categories`, `min_flight`, `max_flight`, `panel_size` and `max_spread`, and optionally `sessions` and `sessions_begun` |
| `POST …/entries` | Members | Registers `brewer`, `beer` and `category`. The `id` is the bottle's number |
| `GET …/entries` | Members | Lists their own entries and scores, or everyone's for an organizer |
| `DELETE …/entries/:entry` | Its entrant, organizer | Withdraws an entry |
| `PUT …/judges/me` | Members | Offers to judge, with `name`, `rank`, `entered` categories, and optional `qualifications` and `away` sessions |
| `GET …/judges` | Members | Shows their own offer in `items` and their own bar in `barred`, or everyone's for an organizer |
| `DELETE …/judges/:judge` | That judge, organizer | Withdraws a judge, by their id or `me`. An organizer who withdraws someone else also bars them, and their offers then get 403 `barred` |
| `DELETE …/bars/:judge` | Organizer | Lifts a bar, by the judge's id. They then have to offer again |
| `POST …/flights` | Organizer | Draws the flights, or redraws all but those that are judged or under way in a session that has begun |
| `DELETE …/flights` | Organizer | Discards the flights if none has been judged, which opens entries again |
| `PUT …/flights/:flight/panel` | Organizer | Takes `judges`, the ids of the flight's whole new panel, in order |
| `GET …/flights` | Members | Lists the flights that they judge, none if they're barred, or all for an organizer. Each says whether it `is_judged`, `is_disputed` or `needs_rerun`, and has its `session` if there are any |
| `PUT …/entries/:entry/scores` | Its panel, organizer | Takes `scores`, a `judge` and `points` for each of the panel. A disputed flight answers 409 `disputed` |
| `DELETE …/entries/:entry/scores` | Organizer | Erases an entry's scores |
| `GET …/flights.csv`, `GET …/results.csv` | Organizer | Downloads the flight sheets or the results. In both, `note` says `disputed` on a disputed flight's rows, or else `barred judge` for an entry that has scores while one of its panel is barred. With sessions, the sheets have a `session` column |
| `GET …/schedule.csv` | Organizer | Downloads a row for each judge, with a column for each session. It holds their flight's number, or else `away` if they're away or withdrawn, or else nothing |

The ranks are `novice` and `apprentice`, and the ranked `recognized`, `certified`, `national`,
`master` and `grand_master`.

## What's proved, and what isn't
These are the rules, which src/rules.stet states exactly:
- Once there are flights, every entry is in exactly one.
- Every flight is within the size limits. A withdrawn entry counts while it waits for a rerun, and
  its flight has no scores.
- No judge is on a panel twice, or has an entry in a category that's at their flight. An entry is
  theirs if their account registered it, whoever is named as its `brewer`.
- When a flight is drawn or gets a new panel, and whenever scores are keyed in or corrected at it, one
  of its panel is ranked and none lists one of its categories. That goes by their offers at that
  moment, which they can change.
- An entry has no scores or one for each of its panel, and those are within the spread.
- A flight that has scores keeps its panel, its entries and its session.
- With sessions, every flight is in exactly one, and no judge sits at two flights in the same one.
- No flight is drawn into a session that has begun, or that one of its panel is away from. A panel
  that's set by hand may be in a session that has begun, but seats nobody who's away.
- Every session that a flight or an offer names is in the settings.
- A barred member has no offer to judge, or only one that's withdrawn.

**Proved of every route,** including any that's added later (`rules.keep`, and src/rights.stet):
- A change keeps those rules. For a draw or new settings, see "Checked on every call".
- A beer's entrant is whoever registered it, and its entrant, brewer, name and category never change.
  Only its entrant or an organizer withdraws it, and an entry that has scores is never removed.
- An entry's scores are keyed in by an organizer, or by any one of its panel who hasn't withdrawn. Only
  an organizer changes or erases them. Nobody does any of that in a category that they have an entry
  in, or that their offer lists at that moment.
- Only a judge makes or edits their offer, though an organizer can withdraw it. A change to an offer
  changes no score.
- Only an organizer makes or lifts a bar, and never bars themselves. A judge whom someone else removes
  is barred. A barred member can't make or edit an offer, gets no new seat, and sets no scores except
  as an organizer.
- Only an organizer changes the settings or the flights, which includes their panels.
- New settings remove no entry that wasn't withdrawn, and change no score.

**Proved of each change:**
- A registered beer or a judge's offer is stored as it was sent, and a withdrawal removes or marks
  the one that was named. Each leaves all other entries, scores and judges as they were.
- Withdrawing someone else's offer bars them, and withdrawing one's own doesn't. Lifting a bar removes
  it, and changes nothing else.
- Keying in stores the score that was sent for each judge, and erasing removes them. Neither changes
  anything else. An entry's recorded score is the mean of its stored scores, with a half rounded up.
- A flight that's disputed or waits for a rerun takes no scores, with one exception. If it waits only
  for judges who have withdrawn or are away, and isn't in an open session, it takes an organizer's, and
  then no longer waits.
- Drawing or discarding the flights drops only the entries and judges that had withdrawn, and changes
  no score or bar.
- A lower `min_flight` takes from each flight as many of its withdrawn entries as it can spare, lowest
  number first. New settings change nothing else.
- New settings are accepted if what was there fits them, unless they leave out `sessions_begun` and would
  begin or reopen a session that stays in the list. Telling whether a request left it out is only tested.
- Setting a panel stores it in the order that was sent, and changes no other flight, no entry and no
  session or bar. The flight then waits for a rerun only if it's short of entries. A replaced judge
  keeps their offer, unless they had withdrawn and have no seat left, and then it's dropped.
- Apart from the draw, each of these is accepted if the caller may ask for it, and it's within the
  rules and limits in NOTES.md.

**Proved of blind judging** (src/blind.stet): for a member who isn't an organizer, it makes no
difference whose the other beers are, or what they or their brewers are called. They get the same
lists of flights, entries and judges, and each change that they can ask for is accepted or refused
in the same words. This takes the flights as they were drawn, and a draw does depend on which judges
have entered what. It says nothing of timing, and a new route has to be added to it by hand. That the
lists show nobody else's email address is only tested.

**Proved of the list of flights:** an organizer is shown every flight, a barred member who isn't one is
shown none, and anyone else just those that they sit at.

**Proved of accounts:** signing up makes an account only if the mail library accepted the code for
that address. Every route that writes needs an account, except those for codes, sign-up and login.
Once an account is made, its role is changed only by a function that takes a signed-in organizer. That
it's the right member's, and that nothing else changes, is only tested.

**Where the proofs stop:** they're about a competition once it's loaded, and calls that return. They
trust a handler to pass on the real caller and request, and to send the answer that it's given. The
libraries for accounts, codes and SQL are trusted too.

**Checked on every call:** a draw or a change of settings is tested against the rules, by a check
that's proved to agree with them, and isn't saved if it breaks one. A draw is also checked to keep
each flight of a begun session that doesn't need a rerun, and to give every other unjudged flight
exactly `panel_size` judges, none of whom has withdrawn or is away. For a panel that any other route
makes, that's proved. That a flight takes scores only while it has a ranked judge, and nobody who lists
one of its categories, is both proved and checked.

**Only tested:** mailing and expiring codes; the handlers, which includes who counts as an organizer,
who may read each route, and that the real server's replies are blind; what else the lists
show; a refusal's status and code, and which comes first; which ranks count as ranked; that a draw is
found or is refused for a true reason, keeps styles together, fills the earliest sessions and spreads
the judges' work, which small cases compare with exhaustive searches; the places, notes and CSV files; and
loading and saving, including callers who race and a crash during a rerun.

test/competition.py runs 500 entries through the built program, and slow/largest.sh runs 2,000. Both
plan days of 20 sessions too.
