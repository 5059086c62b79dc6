import tasks
import server/scenarios
import ./judges
import ./model { Entry, Settings }
import ./testing/client {
  Cup, Person, all_flights, draw_flights, drawn, enter, entries_seen_by, erase_scores,
  flights_seen_by, is_refused, judges_seen_by, key_in, new_cup, new_judge, notes_in, offer, patch,
  post_beer, signed_up, with_server, withdraw_entry, withdraw_judge,
}
import ./testing/days { JudgingDay, StoutTable, am_and_pm, judging_day, spare_judges, stout_table }
import ./testing/samples { entry, sheet_of, small_settings, two_flights }

with scenarios

test "an entry's score is its panel's mean, and its entrant sees it" {
  with_server(() => {
    JudgingDay { cup, ann, jo, kim, .. } = judging_day()
    expect key_in(cup, kim, 1, [(kim.id, 37), (jo.id, 30)]).int_at("score") == 34
    expect flights_seen_by(cup, jo)[0].entries[0].scores == [30, 37]
    expect entries_seen_by(cup, ann).int_at("items.0.score") == 34
  })
}

test "scores are refused unless they're the whole panel's, and within the spread" {
  with_server(() => {
    JudgingDay { cup, jo, kim, lee, .. } = judging_day()
    expect key_in(cup, jo, 1, [(jo.id, 30), (kim.id, 38)]).text_at("code") == "spread_too_wide"
    for judges in [[jo.id][..], [jo.id, jo.id], [jo.id, lee.id], [jo.id, kim.id, lee.id], []] {
      expect key_in(cup, jo, 1, judges.map(id => (id, Points(30)))).text_at("code") == "wrong_panel"
    }

    too_high = json.encode(sheet_of([(jo.id, 100), (kim.id, 100)])).replace(":100", ":101")
    expect jo.client.put("{cup.path}/entries/1/scores", too_high).status() == 400
    expect key_in(cup, jo, 99, [(jo.id, 30), (kim.id, 30)]).status() == 404
    expect not flights_seen_by(cup, jo)[0].is_judged
  })
}

test "the panel or the organizer keys scores in, and only the organizer changes them" {
  with_server(() => {
    JudgingDay { cup, ann, jo, kim, lee } = judging_day()
    agreed: List<(Text, Points)> = [(jo.id, 30), (kim.id, 32)]
    corrected: List<(Text, Points)> = [(jo.id, 40), (kim.id, 42)]
    for outsider in [ann, lee] { expect key_in(cup, outsider, 1, agreed).status() == 403 }
    expect key_in(cup, jo, 1, agreed).int_at("score") == 31
    expect key_in(cup, jo, 1, agreed).int_at("score") == 31
    expect key_in(cup, kim, 1, corrected).text_at("code") == "already_scored"
    expect key_in(cup, cup.organizer, 1, corrected).int_at("score") == 41

    expect erase_scores(cup, jo, 1).status() == 403
    expect erase_scores(cup, cup.organizer, 1).status() == 204
    expect not flights_seen_by(cup, jo)[0].is_judged
  })
}

test "an unknown category is the first reason for a refusal, and earlier scores are the last" {
  with_server(() => {
    day = stout_table(am_and_pm)
    StoutTable { cup, pat, ann, bob } = day
    (_, ed) = spare_judges(cup)
    expect is_refused(post_beer(cup, pat, "Mead"), 400, "unknown_category")
    expect is_refused(post_beer(cup, pat, "Stout"), 409, "entries_closed")
    offered = offer(cup, ed, :novice, entered: ["Mead"], away: ["Night"])
    expect is_refused(offered, 400, "unknown_category")

    expect day.score(ann, 1, 30, 33).status() == 200
    expect is_refused(day.score(bob, 1, 30, 40), 409, "spread_too_wide")
    expect is_refused(day.score(bob, 1, 30, 37), 409, "already_scored")
  })
}

test "nothing is scored before the draw" {
  with_server(() => {
    cup = new_cup()
    id = enter(cup, signed_up("Ann"), "IPA")
    expect key_in(cup, cup.organizer, id, []).text_at("code") == "no_flights"
  })
}

test "an organizer has no hand in the scores of a category that they entered" {
  var competition = two_flights()
  ann = Caller { id: "ann", is_organizer: true }
  expect record(edit competition, ann, 2, sheet_of([("jo", 1), ("kim", 1)])) fails error.Error {
    code: "own_category",
    ..,
  }

  expect erase(edit competition, "ann", 2) fails error.Error { code: "own_category", .. }
}

test "a barred judge who is an organizer still keys in scores as one" {
  var competition = two_flights()
  competition.entries[1].scores = json.AsText([30, 31])
  judges.withdraw(edit competition, Caller { id: "boss", is_organizer: true }, "kim")
  sheet = sheet_of([("jo", 40), ("kim", 41)])
  expect record(
    edit competition,
    Caller { id: "kim", is_organizer: false },
    2,
    sheet,
  ) fails error.Error { code: "not_on_panel", .. }
  record(edit competition, Caller { id: "kim", is_organizer: true }, 2, sheet)
  expect competition.entries[2].score() == 41
}

test "a judge who lists a category once its flight has scores stops that flight" {
  with_server(() => {
    StoutTable { cup, ann, bob, .. } = stout_table()
    expect key_in(cup, ann, 1, [(ann.id, 38), (bob.id, 36)]).int_at("score") == 37
    expect offer(cup, bob, :novice, entered: ["Stout"]).status() == 204
    expect judges_seen_by(cup, cup.organizer).json_at("items.1.entered") == `["Stout"]`

    high: List<(Text, Points)> = [(ann.id, 45), (bob.id, 45)]
    expect is_refused(key_in(cup, bob, 2, high), 403, "own_category")
    for typist in [ann, cup.organizer] {
      expect is_refused(key_in(cup, typist, 2, high), 409, "disputed")
    }

    expect is_refused(key_in(cup, cup.organizer, 1, high), 409, "disputed")
    expect is_refused(key_in(cup, ann, 1, [(ann.id, 38), (bob.id, 36)]), 409, "disputed")
    expect is_refused(key_in(cup, ann, 2, []), 409, "disputed")
    expect is_refused(key_in(cup, signed_up("Cy"), 2, high), 403, "not_on_panel")
    stouts = all_flights(cup)[0]
    expect stouts.is_judged and stouts.is_disputed and not stouts.needs_rerun
    expect stouts.entries.map(bottle => bottle.score) == [some(37), none, none]
  })
}

test "the organizer keys in what a judge left on paper, once the session has begun" {
  with_server(() => {
    day = stout_table(am_and_pm)
    StoutTable { cup, ann, bob, .. } = day
    _ = spare_judges(cup)
    left = match each(0..3) {
      0 => withdraw_judge(cup, bob, bob)
      1 => offer(cup, bob, :novice, away: ["AM"])
      else => withdraw_judge(cup, cup.organizer, bob)
    }

    expect left.status() == 204
    expect is_refused(day.score(cup.organizer, 1, 30, 33), 409, "needs_rerun")
    expect patch(cup, `{"sessions_begun":1}`).status() == 204
    expect is_refused(day.score(ann, 1, 30, 33), 409, "needs_rerun")
    expect is_refused(day.score(cup.organizer, 1, 30, 38), 409, "spread_too_wide")
    expect day.flight().needs_rerun

    expect day.score(cup.organizer, 1, 30, 33).int_at("score") == 32
    expect day.flight().is_judged and not day.flight().needs_rerun
    expect day.score(ann, 2, 40, 41).status() == 200
    judged = day.flight()
    expect judged.panel.map(seat => seat.name) == ["Ann", "Bob"]
    expect judged.entries.map(bottle => bottle.scores) == [[30, 33], [40, 41], []]
    expect draw_flights(cup).status() == 204
    expect all_flights(cup) == [judged]
  })
}

test "a flight waits again once the scores from paper are erased, and a rerun moves it" {
  with_server(() => {
    day = stout_table(am_and_pm)
    StoutTable { cup, bob, .. } = day
    _ = spare_judges(cup)
    expect patch(cup, `{"sessions_begun":1}`).status() == 204
    expect withdraw_judge(cup, cup.organizer, bob).status() == 204
    expect day.score(cup.organizer, 1, 30, 33).status() == 200
    for name in ["flights", "results"] { expect notes_in(cup, name) == ["barred judge", "", ""] }

    expect erase_scores(cup, cup.organizer, 1).status() == 204
    expect day.flight().needs_rerun and not day.flight().is_judged
    expect notes_in(cup, "flights") == ["to be redrawn", "to be redrawn", "to be redrawn"]
    expect notes_in(cup, "results") == ["", "", ""]

    expect draw_flights(cup).status() == 204
    expect drawn(cup) == ["1 PM [1, 2, 3] Ann Ed"] or drawn(cup) == ["1 PM [1, 2, 3] Di Ed"]
  })
}

test "without sessions, the organizer keys in what a judge left on paper at any time" {
  with_server(() => {
    day = stout_table()
    StoutTable { cup, ann, bob, .. } = day
    _ = spare_judges(cup)
    expect withdraw_judge(cup, bob, bob).status() == 204
    expect is_refused(day.score(ann, 1, 30, 33), 409, "needs_rerun")
    expect day.score(cup.organizer, 1, 30, 33).int_at("score") == 32
  })
}

test "a flight that's also short, or whose panel doesn't qualify, takes no scores from paper" {
  with_server(() => {
    day = stout_table(am_and_pm)
    StoutTable { cup, pat, ann, bob, .. } = day
    _ = spare_judges(cup)
    expect patch(cup, `{"sessions_begun":1}`).status() == 204
    expect withdraw_judge(cup, bob, bob).status() == 204
    match each(0..3) {
      0 => for id in [1, 2] { expect withdraw_entry(cup, pat, id).status() == 204 }
      1 => expect offer(cup, ann, :certified, entered: ["Stout"]).status() == 204
      else => expect offer(cup, ann, :apprentice).status() == 204
    }

    expect is_refused(day.score(cup.organizer, 3, 30, 33), 409, "needs_rerun")
  })
}

fn score_of(take points: List<Points>) -> Int? {
  Entry { ..entry("ann", "IPA"), scores: json.AsText(points) }.score()
}

expect score_of([]) is none
expect score_of([30, 31]) == 31
expect score_of([30, 30, 31]) == 30
expect score_of([30, 31, 31]) == 31
expect score_of([0, 0]) == 0

data Table { cup: Cup, jo: Person }

// Jo alone judges the organizer's lagers, 1 and 2. A short set-up lets a race try more orders.
fn one_table() -> Table {
  cup = new_cup(Settings { ..small_settings(), min_flight: 1, panel_size: 1 })
  jo = new_judge(cup, "Jo", :certified)
  for _ in 0..2 { _ = enter(cup, cup.organizer, "Lager") }
  expect draw_flights(cup).status() == 204
  Table { cup, jo }
}

test "the routes know when an organizer is an entrant" {
  with_server(() => {
    Table { cup, jo } = one_table()
    expect key_in(cup, cup.organizer, 1, [(jo.id, 50)]).text_at("code") == "own_category"
    expect key_in(cup, jo, 1, [(jo.id, 20)]).status() == 200
    expect erase_scores(cup, cup.organizer, 1).text_at("code") == "own_category"
  })
}

test "of scores that are keyed in at once, each entry keeps the first" {
  set_time_limit(120s)
  with_server(() => {
    Table { cup, jo } = one_table()
    sent: List<(Int, Points)> = [(1, 30), (1, 40), (2, 50)]
    statuses = simulate(only: [], () => {
      tasks.map_index(3, task => key_in(cup, jo, sent[task].0, [(jo.id, sent[task].1)]).status())
    })

    stored = flights_seen_by(cup, jo)[0].entries.map(bottle => bottle.scores)
    expect (statuses == [200, 409, 200] and stored == [[30], [50]])
      or (statuses == [409, 200, 200] and stored == [[40], [50]])
  })
}

test "scores that race a judge's lowered rank come before it, or are refused" {
  set_time_limit(120s)
  with_server(() => {
    Table { cup, jo } = one_table()
    expect key_in(cup, jo, 1, [(jo.id, 30)]).status() == 200
    statuses = simulate(only: [], () => tasks.map_index(2, task => {
      if task == 0 { return offer(cup, jo, :novice).status() }
      key_in(cup, jo, 2, [(jo.id, 45)]).status()
    }))

    stored = flights_seen_by(cup, jo)[0].entries.map(bottle => bottle.score)
    expect (statuses == [204, 200] and stored == [some(30), some(45)])
      or (statuses == [204, 409] and stored == [some(30), none])
    expect is_refused(key_in(cup, jo, 2, [(jo.id, 45)]), 409, "disputed")
  })
}

test "a withdrawal that races the first scores comes before them, or is refused" {
  set_time_limit(120s)
  with_server(() => {
    Table { cup, jo } = one_table()
    statuses = simulate(only: [], () => tasks.map_index(2, task => {
      if task == 0 { return withdraw_entry(cup, cup.organizer, 1).status() }

      key_in(cup, jo, 1, [(jo.id, 30)]).status()
    }))

    stored = flights_seen_by(cup, jo)[0].entries.map(bottle => (bottle.id, bottle.score))
    expect (statuses == [204, 404] and stored == [(2, none)])
      or (statuses == [409, 200] and stored == [(1, some(30)), (2, none)])
  })
}
