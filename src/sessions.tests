// Scenes of a day that has sessions.
import json
import tasks
import server/scenarios { Reply, anonymous, kill, start }
import ./model { Settings }
import ./testing/client {
  Cup, Person, all_flights, discard_flights, download, draw_flights, drawn, enter, flights_seen_by,
  is_refused, judges_seen_by, key_in, new_cup, new_judge, offer, patch, seat_panel, signed_up,
  with_server, withdraw_entry, withdraw_judge,
}
import ./testing/days {
  DrawnDay, StoutTable, am_and_pm, drawn_day, first_draw, judging_day, lagers_and_stouts,
  spare_judges, stout_table, two_category_cup,
}
import ./testing/samples { small_settings }

with scenarios

fn score_stout(day: DrawnDay, entry_id: Int) -> Reply {
  key_in(day.cup, day.ann, entry_id, [(day.ann.id, 38), (day.bob.id, 36)])
}

test "sessions that make no sense are refused" {
  with_server(() => {
    (cup, ann) = lagers_and_stouts()
    names = List.filled_by<Text>(21, n => "S{n}")
    for change in [
      `{"sessions":["AM","PM","pm"]}`,
      `{"sessions":["AM","PM"," "]}`,
      json.object().put("sessions", names).finish(),
      `{"sessions_begun":3}`,
      `{"sessions_begun":-1}`,
      `{"sessions":["AM"],"sessions_begun":2}`,
    ] {
      expect patch(cup, change).status() == 400
    }

    expect is_refused(offer(cup, ann, :certified, away: ["Night"]), 400, "unknown_session")
    expect patch(cup, json.object().put("sessions", names[..20]).finish()).status() == 204
    for begun in [20, 1] {
      expect patch(cup, json.object().put("sessions_begun", begun).finish()).status() == 204
      expect anonymous().get(cup.path).int_at("sessions_begun") == begun
    }
  })
}

fn sessions_of(cup: Cup) -> Text {
  settings = anonymous().get(cup.path)
  "{settings.int_at("sessions_begun")} of {settings.json_at("sessions")}"
}

test "a new list that would begin or reopen a session has to say how many have begun" {
  with_server(() => {
    cup = new_cup(Settings {
      ..small_settings(),
      sessions: json.AsText(["Fri", "AM", "PM"]),
      sessions_begun: 1,
    })

    for change in [
      `{"sessions":["AM","PM"]}`,
      `{"sessions":["AM","Fri","PM"]}`,
      `{"sessions":["Thu","Fri","AM","PM"]}`,
      `{"sessions":["AM","PM"],"name":"sessions_begun"}`,
    ] {
      expect is_refused(patch(cup, change), 409, "sessions_begun_needed")
    }

    for change in [`{"sessions":[]}`, `{"sessions":["AM","PM"],"sessions_begun":null}`] {
      expect patch(cup, change).status() == 400
    }

    expect sessions_of(cup) == `1 of ["Fri","AM","PM"]`
    expect patch(cup, `{"sessions":["Fri","PM","AM"]}`).status() == 204
    expect patch(cup, `{"sessions":["Friday","PM","AM"]}`).status() == 204
    expect sessions_of(cup) == `1 of ["Friday","PM","AM"]`
    expect patch(cup, `{"sessions":["AM","PM"],"sessions_begun":1}`).status() == 204
    expect sessions_of(cup) == `1 of ["AM","PM"]`
  })
}

test "a session that's spelled anew is a new one, and has begun if it's within the count" {
  with_server(() => {
    (cup, pat) = (two_category_cup(["Fri", "AM", "PM"]), signed_up("Pat"))
    expect patch(cup, `{"sessions_begun":1}`).status() == 204
    expect patch(cup, `{"sessions":["am","PM"]}`).status() == 204
    expect sessions_of(cup) == `1 of ["am","PM"]`

    for _ in 0..3 { _ = enter(cup, pat, "Stout") }
    _ = (new_judge(cup, "Ann", :certified), new_judge(cup, "Bob", :novice))
    expect draw_flights(cup).status() == 204 and drawn(cup) == ["1 PM [1, 2, 3] Ann Bob"]
  })
}

test "a missing count is the last reason to refuse a list, and a refusal removes no entry" {
  with_server(() => {
    StoutTable { cup, pat, .. } = stout_table(am_and_pm)
    expect patch(cup, `{"sessions_begun":1,"min_flight":3}`).status() == 204
    expect withdraw_entry(cup, pat, 1).status() == 204
    expect is_refused(patch(cup, `{"sessions":["PM"]}`), 409, "in_use")
    expect is_refused(
      patch(cup, `{"sessions":["PM","AM"],"max_flight":2,"min_flight":1}`),
      409,
      "in_use",
    )
    expect is_refused(
      patch(cup, `{"sessions":["PM","AM"],"min_flight":1}`),
      409,
      "sessions_begun_needed",
    )
    expect drawn(cup) == ["1 AM [1, 2, 3] Ann Bob"] and sessions_of(cup) == `1 of ["AM","PM"]`
  })
}

test "a new list that races the start of a session comes before it, or is refused" {
  set_time_limit(120s)
  with_server(() => {
    cup = new_cup(Settings { ..small_settings(), sessions: json.AsText(["AM", "PM"]) })
    changes = [`{"sessions_begun":1}`, `{"sessions":["PM","AM"]}`]
    statuses =
      simulate(only: [], () => tasks.map_index(2, task => patch(cup, changes[task]).status()))
    expect (statuses == [204, 409] and sessions_of(cup) == `1 of ["AM","PM"]`)
      or (statuses == [204, 204] and sessions_of(cup) == `1 of ["PM","AM"]`)
  })
}

test "a judge's absences are listed in the sessions' order, and keep those sessions in use" {
  with_server(() => {
    (cup, ann) = lagers_and_stouts()
    expect offer(cup, ann, :certified, away: ["PM", "AM", "PM"]).status() == 204
    expect judges_seen_by(cup, ann).json_at("items.0.away") == `["AM","PM"]`
    expect is_refused(patch(cup, `{"sessions":["AM"]}`), 409, "in_use")
    expect patch(cup, `{"sessions":["PM","Night","AM"]}`).status() == 204
    expect judges_seen_by(cup, ann).json_at("items.0.away") == `["PM","AM"]`

    always_there = `{"name":"Ann","rank":"certified","entered":[]}`
    expect ann.client.put("{cup.path}/judges/me", always_there).status() == 204
    expect judges_seen_by(cup, ann).json_at("items.0.away") == "[]"
    expect patch(cup, `{"sessions":[]}`).status() == 204
  })
}

test "a withdrawn judge's absence keeps a session in use until they lose their seat" {
  with_server(() => {
    StoutTable { cup, ann, bob, .. } = stout_table(am_and_pm)
    (_, ed) = spare_judges(cup)
    expect offer(cup, bob, :novice, away: ["PM"]).status() == 204
    expect withdraw_judge(cup, bob, bob).status() == 204
    expect is_refused(patch(cup, `{"sessions":["AM"]}`), 409, "in_use")
    expect seat_panel(cup, 1, [ann, ed]).status() == 204
    expect patch(cup, `{"sessions":["AM"]}`).status() == 204
  })
}

test "each flight gets a session that its panel can attend" {
  with_server(() => {
    DrawnDay { cup, bob, .. } = drawn_day()
    expect drawn(cup) == first_draw
    expect flights_seen_by(cup, bob).map(flight => flight.number) == [2]
    expect bob.client.get("{cup.path}/flights").text_at("items.0.session") == "AM"
  })
}

test "a draw fills the earliest session first, and then spreads the work" {
  with_server(() => {
    (cup, _) = lagers_and_stouts()
    _ = new_judge(cup, "Bob", :novice)
    _ = new_judge(cup, "Cy", :novice)
    di = new_judge(cup, "Di", :novice)
    expect draw_flights(cup).status() == 204
    apart = all_flights(cup)
    expect apart.map(flight => flight.session) == [some("AM"), some("PM")]
    expect apart.all(flight => flight.panel[0].name == "Ann")
    expect apart[0].panel[1] != apart[1].panel[1]
    expect download(cup, "schedule").count(row => row.ends_with("@example.com||")) == 1

    expect offer(cup, di, :certified).status() == 204
    expect draw_flights(cup).status() == 204
    together = all_flights(cup)
    expect together.map(flight => flight.session) == [some("AM"), some("AM")]
    expect together.all(flight => flight.panel.map(seat => seat.rank) == [:certified, :novice])
  })
}

test "flights are fuller only if the sessions couldn't hold them otherwise" {
  with_server(() => {
    (cup, ann) = lagers_and_stouts()
    _ = new_judge(cup, "Bob", :novice)
    expect patch(cup, `{"sessions":["AM"]}`).status() == 204
    expect is_refused(draw_flights(cup), 409, "too_few_sessions") and drawn(cup).is_empty()

    expect patch(cup, `{"max_flight":6}`).status() == 204
    expect draw_flights(cup).status() == 204
    expect drawn(cup) == ["1 AM [1, 2, 3, 4, 5, 6] Ann Bob"]

    expect patch(cup, `{"sessions":["AM","PM"]}`).status() == 204
    expect draw_flights(cup).status() == 204
    expect drawn(cup) == ["1 AM [1, 2, 3] Ann Bob", "2 PM [4, 5, 6] Ann Bob"]

    expect offer(cup, ann, :apprentice).status() == 204
    expect is_refused(draw_flights(cup), 409, "too_few_judges")
  })
}

test "a judged flight keeps its session, and its panel are busy then" {
  with_server(() => {
    day = drawn_day()
    DrawnDay { cup, cy, .. } = day
    expect score_stout(day, 4).status() == 200
    expect withdraw_judge(cup, cy, cy).status() == 204
    expect download(cup, "schedule")[3] == "Cy|cy@example.com|away|1"
    expect is_refused(draw_flights(cup), 409, "too_few_sessions")

    judged = all_flights(cup)[1]
    _ = new_judge(cup, "Di", :certified, away: ["PM"])
    _ = new_judge(cup, "Ed", :novice, away: ["PM"])
    expect draw_flights(cup).status() == 204
    expect drawn(cup) == ["1 AM [1, 2, 3] Di Ed", "2 AM [4, 5, 6] Ann Bob"]
    expect all_flights(cup)[1] == judged
  })
}

test "a session that a flight is in can't be dropped, but others can be added" {
  with_server(() => {
    DrawnDay { cup, bob, cy, .. } = drawn_day()
    expect is_refused(patch(cup, `{"sessions":["AM"]}`), 409, "in_use")

    // Now only the flights name them.
    for judge in [bob, cy] { expect offer(cup, judge, :novice).status() == 204 }
    for change in [`{"sessions":["AM"]}`, `{"sessions":["am","PM"]}`, `{"sessions":[]}`] {
      expect is_refused(patch(cup, change), 409, "in_use")
    }

    expect patch(cup, `{"sessions":["AM","PM","Night"]}`).status() == 204
    expect drawn(cup) == first_draw
  })
}

test "flights that were drawn without sessions show none, and have to be discarded to add any" {
  with_server(() => {
    day = judging_day()
    settings = anonymous().get(day.cup.path)
    expect settings.json_at("sessions") == "[]" and settings.int_at("sessions_begun") == 0
    expect judges_seen_by(day.cup, day.jo).json_at("items.0.away") == "[]"
    expect not day.jo.client.get("{day.cup.path}/flights").body.contains("session")
    expect download(day.cup, "schedule")[..2] == ["judge|email", "Jo|jo@example.com"]

    expect is_refused(patch(day.cup, `{"sessions":["AM"]}`), 409, "in_use")
    expect discard_flights(day.cup).status() == 204
    expect patch(day.cup, `{"sessions":["AM"]}`).status() == 204
  })
}

test "a judge who's away holds up an unjudged flight, and changes nothing at a judged one" {
  with_server(() => {
    day = drawn_day()
    DrawnDay { cup, bob, .. } = day
    expect offer(cup, bob, :novice, away: ["AM"]).status() == 204
    held_up = all_flights(cup)
    expect held_up.map(flight => flight.needs_rerun) == [false, true]
    expect is_refused(score_stout(day, 4), 409, "needs_rerun")
    expect is_refused(draw_flights(cup), 409, "too_few_sessions")
    expect all_flights(cup) == held_up

    expect offer(cup, bob, :novice, away: ["PM"]).status() == 204
    expect score_stout(day, 4).int_at("score") == 37
    expect offer(cup, bob, :novice, away: ["AM"]).status() == 204
    stouts = all_flights(cup)[1]
    expect not stouts.needs_rerun and not stouts.is_disputed
    expect score_stout(day, 5).status() == 200
    expect download(cup, "schedule")[2] == "Bob|bob@example.com|2|"
  })
}

test "an absence that races a draw is heeded by it, or holds the new flight up" {
  set_time_limit(120s)
  with_server(() => {
    (cup, _) = lagers_and_stouts()
    bob = new_judge(cup, "Bob", :novice)
    _ = new_judge(cup, "Cy", :novice, away: ["AM"])
    _ = new_judge(cup, "Di", :novice, away: ["PM"])
    statuses = simulate(only: [], () => tasks.map_index(2, task => {
      if task == 0 { return draw_flights(cup).status() }
      offer(cup, bob, :novice, away: ["AM", "PM"]).status()
    }))

    expect statuses == [204, 204]
    expect judges_seen_by(cup, bob).json_at("items.0.away") == `["AM","PM"]`
    for flight in all_flights(cup) {
      expect flight.needs_rerun == flight.panel.any(seat => seat.name == "Bob")
    }
  })
}

test "a rerun keeps the flights of a session that has begun, and draws nothing into it" {
  with_server(() => {
    DrawnDay { cup, cy, .. } = drawn_day()
    expect patch(cup, `{"sessions_begun":1}`).status() == 204
    expect drawn(cup) == first_draw
    expect withdraw_judge(cup, cy, cy).status() == 204
    _ = spare_judges(cup)
    expect draw_flights(cup).status() == 204
    expected: List<Text> = ["1 PM [1, 2, 3] Di Ed", "2 AM [4, 5, 6] Ann Bob"]
    expect drawn(cup) == expected

    kill()
    start([])
    expect drawn(cup) == expected and anonymous().get(cup.path).int_at("sessions_begun") == 1
    expect draw_flights(cup).status() == 204 and drawn(cup) == expected
  })
}

test "a flight that needs a rerun leaves a session that has begun" {
  with_server(() => {
    DrawnDay { cup, bob, .. } = drawn_day()
    expect patch(cup, `{"sessions_begun":2}`).status() == 204
    expect withdraw_judge(cup, bob, bob).status() == 204
    _ = spare_judges(cup)
    expect is_refused(draw_flights(cup), 409, "too_few_sessions")

    expect patch(cup, `{"sessions_begun":1}`).status() == 204
    expect draw_flights(cup).status() == 204
    expect drawn(cup) == ["1 PM [1, 2, 3] Ann Cy", "2 PM [4, 5, 6] Di Ed"]
      or drawn(cup) == ["1 PM [1, 2, 3] Di Cy", "2 PM [4, 5, 6] Ann Ed"]
  })
}

test "flights under way outlast a new panel size, but not a withdrawal or a discard" {
  with_server(() => {
    cup = drawn_day().cup
    expect patch(cup, `{"sessions_begun":2,"panel_size":3}`).status() == 204
    expect draw_flights(cup).status() == 204 and drawn(cup) == first_draw

    expect withdraw_entry(cup, cup.organizer, 6).status() == 204
    expect draw_flights(cup).status() == 204
    expect drawn(cup) == ["1 PM [1, 2, 3] Ann Cy", "2 AM [4, 5] Ann Bob"]

    expect discard_flights(cup).status() == 204
    expect drawn(cup).is_empty()
  })
}

test "the flight sheets have each flight's session, and the schedule each judge's flights" {
  with_server(() => {
    DrawnDay { cup, ann, bob, .. } = drawn_day()
    sheets = download(cup, "flights")
    expect sheets[0] == "flight|entry|category|note|session|judge 1|score 1|judge 2|score 2"
    expect sheets[1] == "1|1|Lager||PM|Ann (certified)||Cy (novice)|"
    expect sheets[4] == "2|4|Stout||AM|Ann (certified)||Bob (novice)|"
    expect download(cup, "schedule") == [
      "judge|email|AM|PM",
      "Ann|ann@example.com|2|1",
      "Bob|bob@example.com|2|away",
      "Cy|cy@example.com|away|1",
    ]

    expect ann.client.get("{cup.path}/schedule.csv").status() == 403

    // Ann keeps her seats when she withdraws, and the rows go by name, as in the judges' list.
    expect withdraw_judge(cup, ann, ann).status() == 204
    expect offer(cup, Person { ..bob, name: "Al" }, :novice).status() == 204
    expect patch(cup, `{"sessions":["AM","PM","=1+1"]}`).status() == 204
    expect download(cup, "schedule")[..3]
      == ["judge|email|AM|PM|'=1+1", "Al|bob@example.com|2||", "Ann|ann@example.com|2|1|away"]
  })
}
