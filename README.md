# Homebrew Competition Flights

This is an HTTP service that runs a homebrew club's judged competitions, and keeps them in Postgres.
Brewers enter their beers, and judges offer to judge. The organizer then draws *flights*, which are
tables of beers in the same or neighboring styles. Each flight gets a panel with a ranked judge, and
with nobody who entered one of its categories. The panels key in their scores without being told whose
the beers are, and the organizer downloads the results. NOTES.md has the finer rules.

## Starting the server
You need Stet, and Postgres 14 or later. In bash, this builds the server and starts it in the
background, on a new database for trying it out. `SMTP=log` puts each mail in server.log instead of
sending it.

    stet build
    export SMTP=log MAIL_FROM=club@example.com
    export ORGANIZER_EMAIL=boss@example.com ORGANIZER_PASSWORD='a long secret'
    DATA=$(mktemp -d) kit/bin/with-database tmp/main > server.log 2>&1 &
    SERVER=$!
    until curl -sf -o /dev/null 127.0.0.1:8080/healthz; do sleep 1; done

For a real competition, build it with `stet release`, and give it these settings.

| Setting | What it is |
|-|-|
| `DATABASE_URL` | The Postgres database, which several copies of the server can share |
| `SMTP`, `SMTP_LOGIN` | The mail relay's `HOST:PORT`, and `user:password@HOST` if it needs a login |
| `MAIL_FROM` | The address that codes are sent from |
| `ORGANIZER_EMAIL`, `ORGANIZER_PASSWORD` | An organizer to add at startup, unless that address already has an account |
| `HOST`, `PORT`, `HOSTS` | Where it listens, and the names that it answers to |
| `STET_BEHIND_PROXY` | `https`, behind a proxy. Without it, all callers there share one limit on codes and wrong passwords |

If you're upgrading from a build that had no judging sessions, stop every copy of it first, since its
draws would ignore them. It won't start on that database again.

## Running a competition
Go on in the same shell. The example needs curl and Python, and uses two helpers. `api` sends a request
with someone's token, and `field` picks one field out of the reply.

    api() { curl -sS -X "$2" "127.0.0.1:8080$3" ${1:+-H "Authorization: Bearer $1"} \
              ${4:+-H 'Content-Type: application/json' -d "$4"}; echo; }
    field() { python3 -c "import json, sys; print(json.load(sys.stdin)['$1'])"; }

### 1. The organizer sets it up
List the categories with similar styles side by side, since small ones share a flight with their
neighbors. `max_spread` is the most by which a panel's scores for one beer may differ.

    BOSS=$(api '' POST /login '{"email":"boss@example.com","password":"a long secret"}' | field token)
    api $BOSS POST /competitions '{"name":"Spring Cup","categories":["Lager","Stout"],
      "min_flight":2,"max_flight":4,"panel_size":2,"max_spread":7}'

### 2. Brewers and judges sign up
Each asks for a code by mail, and signs up with it. That gives them an id, and a token for their later
requests. The same account can both enter and judge.

    sign_up() {
      api '' POST /codes '{"email":"'$1'"}'
      until CODE=$(grep -A20 "$1" server.log | grep -Eom1 '\w{4}-\w{4}-\w{4}'); do sleep 1; done
      api '' POST /signup '{"email":"'$1'","code":"'$CODE'","password":"another secret"}'
    }
    PAT=$(sign_up pat@example.com | field token)
    REPLY=$(sign_up ann@example.com); ANN=$(field token <<< "$REPLY"); ANN_ID=$(field id <<< "$REPLY")
    REPLY=$(sign_up bob@example.com); BOB=$(field token <<< "$REPLY"); BOB_ID=$(field id <<< "$REPLY")

### 3. They enter beers, and offer to judge
An entry's id is the number for its bottle. A judge states their rank, and lists the categories that
they entered. They're kept from those, and from any in which their account has an entry. The ranks are
`novice` and `apprentice`, and then the *ranked* ones: `recognized`, `certified`, `national`, `master`
and `grand_master`.

    api $PAT POST /competitions/1/entries '{"brewer":"Pat","beer":"Night Shift","category":"Stout"}'
    api $PAT POST /competitions/1/entries '{"brewer":"Pat","beer":"Coal Hole","category":"Stout"}'
    api $ANN PUT /competitions/1/judges/me '{"name":"Ann","rank":"certified","entered":["Lager"]}'
    api $BOB PUT /competitions/1/judges/me '{"name":"Bob","rank":"novice","entered":[]}'

### 4. The organizer draws the flights
Read the judges' list first. Any member may offer to judge, at any rank, and **a person is known only by
their account,** whatever a beer's `brewer` says. A second address, even bob+2@example.com, gets round
the rules on one's own categories, and round a bar. Then draw, which closes the entries, and print the
flight sheets. A judge may get several flights, and the draw spreads that work.

    api $BOSS GET /competitions/1/judges
    api $BOSS POST /competitions/1/flights
    api $BOSS GET /competitions/1/flights.csv

**A draw can miss a plan that exists,** with or without sessions. That never happens if no judge has
listed or entered a category. Otherwise it searches for a few seconds at most, and may rarely refuse a
day that's possible, or settle for a later or more mixed one. That takes a tight day, as when nearly all
the ranked judges have entered the same popular styles. It missed none in tests at a club's size, with up
to 40 judges, half of whom had entered three styles each, and two tables to spare.

### 5. The panels key in their scores
A judge sees only the number and the category of each bottle. Once a panel agrees on a beer, any one of
them keys in everyone's points, which are whole numbers from 0 to 100. An organizer can do that too, and
only an organizer can correct or erase them. The entrant sees their score at once.

    api $ANN GET /competitions/1/flights
    api $ANN PUT /competitions/1/entries/1/scores \
      '{"scores":[{"judge":"'$ANN_ID'","points":38},{"judge":"'$BOB_ID'","points":35}]}'
    api $BOB PUT /competitions/1/entries/2/scores \
      '{"scores":[{"judge":"'$ANN_ID'","points":40},{"judge":"'$BOB_ID'","points":42}]}'

### 6. The organizer downloads the results
A beer's score is its panel's mean, with a half rounded up. Places go by that score within each
category, and equal scores share a place. The second line here stops the example's server.

    api $BOSS GET /competitions/1/results.csv
    kill $SERVER

```text
category,place,score,entry,beer,brewer,email,flight,note
"Stout","1","41","2","Coal Hole","Pat","pat@example.com","1",""
"Stout","2","37","1","Night Shift","Pat","pat@example.com","1",""
```

## Judging in sessions
A *session* is a part of the day. Without any, the organizer decides when each flight is poured. To have
the draw plan that, give the competition `sessions` in order of time, such as `["AM","PM"]`, and have
judges put those that they can't attend in `away`. Each flight then gets a session, and a panel who are
there and at no other flight then. The schedule shows who's spare.

A session holds one flight for each ranked judge who's there, as far as the judges make whole panels. If
nothing fits, the draw answers 409 `too_few_sessions`. Add a session or judges, or raise `max_flight`.

Raise `sessions_begun` as each session starts, so that no flight is drawn into it. The others are
*open*. The count is from the top of the list, so send it along when you drop or move a session that has
begun. Without it, a list that would begin or reopen one of the old sessions gets 409
`sessions_begun_needed`.

## When something changes after the draw
A flight is *judged* from its first scores on. It then keeps its panel and its entries, unless all its
scores are erased. Its entries can't be withdrawn, and if a judge leaves, the rest of them still need a
score in that judge's name.

Drawing again is a *rerun*. It keeps each judged flight, and each flight of a session that has begun,
unless that has `needs_rerun`. It redraws the rest under the lowest free numbers, so reprint the sheets.
It can redraw a table whose scores are only on paper, so key those in first.

A flight that has `needs_rerun` takes no scores from its judges. A rerun ends that wait, and so do the
remedies below.

- When an entry is withdrawn, it leaves at once if its flight can spare it. Otherwise it's only marked
  as withdrawn, and the flight waits. Lowering `min_flight` removes those that it can then spare.
- When a judge withdraws, or says that they're away, the flights that they'd miss wait unless they're
  judged. Set a new panel, or have the judge offer again. If they had already tasted the flight, an
  organizer can key in the scores from paper, in that panel's names, unless its session is still open.
  The flight is then judged like any other.
- When a judge's new offer lists one of their flight's categories, or leaves it no ranked judge, the
  flight waits for a new panel or a corrected offer. If it's judged, it's *disputed* instead. It keeps
  its scores and places, but takes no more from anyone until the offer is corrected or they're all erased.

An organizer who withdraws someone else's offer also *bars* them from judging that competition, until an
organizer lifts the bar and they offer again. Meanwhile their offers get 403 `barred`, and they're shown
no flights unless they're an organizer. Their panels' scores and places stay.

To replace a judge, send the flight's whole new panel, as in `{"judges":["ID","ID"]}`, and reprint its
sheet. The flight keeps its number, entries and session, even one that has begun. A later rerun treats it
like any other, so may undo the choice. After 403 and 404, these are the refusals, in order.

| Refusal | When |
|-|-|
| 400 `wrong_panel` | It isn't exactly `panel_size` different ids |
| 409 `unavailable` | One of them has no offer, has withdrawn, or is away from the flight's session |
| 409 `no_ranked_judge` | None of them is ranked |
| 409 `judged` | The flight has scores, and this would change its panel or their order. Erase the scores first |
| 409 `own_category` | The flight has no scores, and one of them has entered or listed one of its categories |
| 409 `double_booked` | One of them sits at another flight in that session. Replace them there first, so a trade needs a spare judge |

## Routes
Bodies are JSON, and `…` stands for `/competitions/:id`. A refusal has an `error` in words, and often a
`code`. A change to a competition may have an `Idempotency-Key` header, so that a retry isn't done twice.
Every organizer may run every competition on the server.

| Route | Who | What it does |
|-|-|-|
| `POST /codes` | Anyone | Mails a code to `email` |
| `POST /signup` | Anyone | Takes `email`, `code` and `password`, and returns an `id` and a bearer `token` |
| `POST /login`, `POST /logout` | Members | Returns a new `token` for an `email` and a `password`, or revokes the one that's sent |
| `PUT /organizers` | Organizer | Makes the member with that `email` an organizer at once, ignoring case, or answers 404. They then see who brewed what in every competition, and it can't be undone |
| `GET /competitions`, `GET …` | Anyone | Lists competitions, in pages by `after` and `limit`, or shows one's settings |
| `POST /competitions`, `PATCH …` | Organizer | Sets `name`, `categories`, `min_flight`, `max_flight`, `panel_size` and `max_spread`, and optionally `sessions` and `sessions_begun` |
| `POST …/entries` | Members | Registers `brewer`, `beer` and `category`, unless there are flights |
| `GET …/entries` | Members | Lists their own entries and scores, or everyone's for an organizer |
| `DELETE …/entries/:entry` | Its entrant, organizer | Withdraws an entry |
| `PUT …/judges/me` | Members | Makes or replaces their whole offer, with `name`, `rank`, `entered` categories, and optional `qualifications` and `away` sessions |
| `GET …/judges` | Members | Shows their own offer in `items` and their own bar in `barred`, or everyone's for an organizer |
| `DELETE …/judges/:judge` | That judge, organizer | Withdraws a judge, by their id or `me` |
| `DELETE …/bars/:judge` | Organizer | Lifts a bar, by the judge's id |
| `POST …/flights` | Organizer | Draws the flights, or reruns the draw |
| `DELETE …/flights` | Organizer | Discards the flights if none has been judged, which opens entries again |
| `PUT …/flights/:flight/panel` | Organizer | Takes `judges`, the ids of the flight's whole new panel, in order |
| `GET …/flights` | Members | Lists the flights that they judge, or all for an organizer. Each says whether it `is_judged`, `is_disputed` or `needs_rerun`, and has its `session` if there are any |
| `PUT …/entries/:entry/scores` | Its panel, organizer | Takes `scores`, a `judge` and `points` for each of the panel. A flight that takes none answers 409 `disputed` or `needs_rerun` |
| `DELETE …/entries/:entry/scores` | Organizer | Erases an entry's scores |
| `GET …/results.csv` | Organizer | Downloads the results. `note` says `disputed` on a disputed flight's rows, or else `barred judge` for an entry that has scores while one of its panel is barred |
| `GET …/flights.csv` | Organizer | Downloads the flight sheets, with a `session` column if there are any. `note` says `withdrawn`, or else `to be redrawn` if the flight has `needs_rerun`, or else the same as in the results |
| `GET …/schedule.csv` | Organizer | Downloads a row for each judge, with a column for each session. It holds their flight's number, or else `away` if they're away or withdrawn, or else nothing |

## What is proved, and what is only tested
The compiler proves that every route keeps these rules, which src/rules.stet states exactly.
- Once there are flights, every entry is in exactly one, and every flight is within the size limits. An
  entry that's marked as withdrawn still counts, and its flight has no scores.
- No judge sits at a flight with a category that their account has an entry in. Whenever a flight is
  drawn, gets a new panel or takes scores, one of its panel is ranked and none lists one of its categories.
- A new panel has exactly `panel_size` different judges, none of whom is withdrawn, barred or away.
- An entry has no scores or one from each of its panel, within the spread, and its score is their rounded mean.
- A judged flight keeps its panel, its entries and its session.
- With sessions, every flight is in one, no judge sits at two flights in the same one, and no flight is
  drawn into one that has begun.
- Only its entrant or an organizer withdraws an entry, and only a judge makes or edits their offer. Only
  an organizer changes the settings, the flights, the bars, or scores that have been keyed in.
- Only its panel or an organizer keys in an entry's scores, and nobody keys in or erases any in a
  category that they have entered or listed.

For a draw or new settings, much of that holds because the result is checked on every call, and isn't
saved if it breaks a rule. The check is proved to agree with the rules. A draw is proved to change no
score, and to drop only those who had withdrawn. Every other change to a competition is proved to do what
was asked and nothing else, and to be accepted whenever the rules allow it.

Judging is proved to be blind. Given the same flights, a member who isn't an organizer gets the same lists
and the same refusals whoever entered the other beers, and whatever those and their brewers are called.
That says nothing of timing, or of email addresses in the lists. It's also proved who is shown each flight.

Signing up is proved to need a code that the mail library accepts for that address. Apart from codes,
signing up and logging in, every write needs an account, and only an organizer's request changes a role.

The proofs are about a competition once it's loaded, and about calls that return. They trust the libraries
for accounts, codes and SQL, and trust each handler to pass on the real caller, request and answer.

The rest is only tested. That includes the handlers, who counts as an organizer, who may read each route,
what else the lists show, and each refusal's status, code and order. It includes mailing and expiring
codes, which ranks are ranked, the places, the notes and the CSV files, and loading and saving, with
callers who race and a crash during a rerun. It's also only tested that a draw is found or is refused for a
true reason, keeps styles together, fills the earliest sessions and spreads the work. Small cases compare
that with exhaustive searches, and scripts run 500 and 2,000 entries through the built program.
