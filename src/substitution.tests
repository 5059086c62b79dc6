import tasks
import server/scenarios { kill, start }
import ./flights { PanelForm }
import ./judges { JudgeList }
import ./model { Points }
import ./testing/client {
  Cup, Person, all_flights, download, draw_flights, drawn, enter, erase_scores, flights_seen_by,
  is_refused, judges_seen_by, key_in, logged_in, new_judge, offer, patch, seat_panel, signed_up,
  with_server, withdraw_entry, withdraw_judge,
}
import ./testing/days { DrawnDay, drawn_day, first_draw, lagers_and_stouts, spare_judges }

with scenarios

data SpareDay { cup: Cup, ann: Person, bob: Person, cy: Person, di: Person, ed: Person }

// The flights are `first_draw`. Di, who is certified, and Ed, a novice, are spare all day.
fn spare_day() -> SpareDay {
  DrawnDay { cup, ann, bob, cy } = drawn_day()
  (di, ed) = spare_judges(cup)
  SpareDay { cup, ann, bob, cy, di, ed }
}

fn held_up(cup: Cup) -> List<Int> {
  all_flights(cup).filter(flight => flight.needs_rerun).map(flight => flight.number)
}

fn listed(cup: Cup) -> List<Text> {
  judges = json.decode<JudgeList>(judges_seen_by(cup, cup.organizer).body).items
  judges.map(judge => if judge.is_withdrawn { "{judge.name} (withdrawn)" } else { judge.name })
}

test "a new panel shows at once, takes over the scoring, and outlasts a restart" {
  with_server(() => {
    SpareDay { cup, ann, bob, ed, .. } = spare_day()
    expect seat_panel(cup, 2, [ed, ann]).status() == 204
    for entry_id in [4, 5] {
      expect drawn(cup) == ["1 PM [1, 2, 3] Ann Cy", "2 AM [4, 5, 6] Ed Ann"]
      expect download(cup, "flights")[6] == "2|6|Stout||AM|Ed (novice)||Ann (certified)|"
      schedule = download(cup, "schedule")
      expect schedule.has("Ed|ed@example.com|2|") and schedule.has("Bob|bob@example.com||away")

      expect flights_seen_by(cup, bob).is_empty()
      bobs = judges_seen_by(cup, bob)
      expect bobs.json_at("items.0.is_withdrawn") == "false" and bobs.int_at("barred.size") == 0

      sheet = [(ed.id, Points(36)), (ann.id, Points(39))]
      expect is_refused(key_in(cup, bob, entry_id, sheet), 403, "not_on_panel")
      expect key_in(cup, ed, entry_id, sheet).int_at("score") == 38
      kill()
      start([])
    }

    expect download(cup, "flights")[4] == "2|4|Stout||AM|Ed (novice)|36|Ann (certified)|39"
  })
}

test "a judge who withdrew is replaced in a session that has begun, and a rerun keeps that" {
  with_server(() => {
    SpareDay { cup, ann, bob, ed, .. } = spare_day()
    expect patch(cup, `{"sessions_begun":1}`).status() == 204
    expect withdraw_judge(cup, bob, bob).status() == 204 and held_up(cup) == [2]
    expect seat_panel(cup, 2, [ann, ed]).status() == 204
    expect drawn(cup)[1] == "2 AM [4, 5, 6] Ann Ed" and held_up(cup).is_empty()
    expect listed(cup) == ["Ann", "Cy", "Di", "Ed"]

    stouts = all_flights(cup)[1]
    expect draw_flights(cup).status() == 204 and all_flights(cup)[1] == stouts
  })
}

test "a barred judge leaves the list with their last seat, and stays barred" {
  with_server(() => {
    SpareDay { cup, ann, bob, cy, di, ed } = spare_day()
    expect withdraw_judge(cup, cup.organizer, ann).status() == 204
    expect seat_panel(cup, 2, [di, bob]).status() == 204 and held_up(cup) == [1]
    expect listed(cup) == ["Ann (withdrawn)", "Bob", "Cy", "Di", "Ed"]

    expect is_refused(seat_panel(cup, 1, [ann, ed]), 409, "unavailable")
    expect seat_panel(cup, 1, [di, cy]).status() == 204 and held_up(cup).is_empty()
    expect listed(cup) == ["Bob", "Cy", "Di", "Ed"]
    expect judges_seen_by(cup, cup.organizer).text_at("barred.0.id") == ann.id
  })
}

test "a panel is refused unless it's full, available and has a ranked judge" {
  with_server(() => {
    SpareDay { cup, ann, bob, cy, ed, .. } = spare_day()
    flo = signed_up("Flo")
    judges = judges_seen_by(cup, cup.organizer).body
    for panel in [[ann][..], [], [ann, ann], [ann, bob, ed], [ann, bob, ann], [flo], [flo, flo]] {
      expect is_refused(seat_panel(cup, 2, panel), 400, "wrong_panel")
    }

    expect is_refused(seat_panel(cup, 2, [ann, flo]), 409, "unavailable")
    expect is_refused(seat_panel(cup, 2, [ann, cy]), 409, "unavailable")
    expect is_refused(seat_panel(cup, 1, [ed, bob]), 409, "unavailable")
    expect is_refused(seat_panel(cup, 2, [ed, bob]), 409, "no_ranked_judge")
    expect drawn(cup) == first_draw and judges_seen_by(cup, cup.organizer).body == judges
    expect seat_panel(cup, 2, [ann, bob]).status() == 204 and drawn(cup) == first_draw
  })
}

test "who's asking, and then whether the flight exists, come before the body" {
  with_server(() => {
    SpareDay { cup, ann, ed, .. } = spare_day()
    fair = json.encode(PanelForm { judges: [ann.id, ed.id] })
    for body in [fair[..], `{"judges":[]}`, `{"judges":7}`] {
      expect ann.client.put("{cup.path}/flights/2/panel", body).status() == 403
      for unknown in [
        "{cup.path}/flights/9",
        "{cup.path}/flights/x",
        "/competitions/99/flights/2",
      ] {
        expect ann.client.put("{unknown}/panel", body).status() == 403
        expect cup.organizer.client.put("{unknown}/panel", body).status() == 404
      }
    }

    expect cup.organizer.client.put("{cup.path}/flights/2/panel", `{"judges":7}`).status() == 400
    expect drawn(cup) == first_draw
  })
}

test "a flight that's short of entries still needs a rerun, which may undo its panel" {
  with_server(() => {
    SpareDay { cup, di, ed, .. } = spare_day()
    pat = logged_in("Pat")
    for id in [5, 6] { expect withdraw_entry(cup, pat, id).status() == 204 }

    expect held_up(cup) == [2]
    expect seat_panel(cup, 2, [di, ed]).status() == 204
    expect held_up(cup) == [2] and drawn(cup) == ["1 PM [1, 2, 3] Ann Cy", "2 AM [4, 6] Di Ed"]
    expect draw_flights(cup).status() == 204 and drawn(cup).size == 1
  })
}

test "without sessions a judge may sit at any flights, and a panel has today's size" {
  with_server(() => {
    (cup, ann) = lagers_and_stouts()
    expect patch(cup, `{"sessions":[]}`).status() == 204
    bob = new_judge(cup, "Bob", :novice)
    expect draw_flights(cup).status() == 204
    (di, ed) = spare_judges(cup)
    expect seat_panel(cup, 1, [di, ed]).status() == 204
    expect drawn(cup) == ["1 - [1, 2, 3] Di Ed", "2 - [4, 5, 6] Ann Bob"]

    expect patch(cup, `{"panel_size":3}`).status() == 204
    expect is_refused(seat_panel(cup, 2, [ann, di]), 400, "wrong_panel")
    expect seat_panel(cup, 2, [ann, bob, di]).status() == 204
    expect drawn(cup) == ["1 - [1, 2, 3] Di Ed", "2 - [4, 5, 6] Ann Bob Di"]
  })
}

test "a judged flight keeps its panel, in its order, until its scores are erased" {
  with_server(() => {
    SpareDay { cup, ann, bob, ed, .. } = spare_day()
    expect key_in(cup, ann, 4, [(ann.id, 38), (bob.id, 36)]).status() == 200
    judged = all_flights(cup)
    expect is_refused(seat_panel(cup, 2, [ann, ed]), 409, "judged")
    expect is_refused(seat_panel(cup, 2, [bob, ann]), 409, "judged")
    expect is_refused(seat_panel(cup, 2, [ed, bob]), 409, "no_ranked_judge")
    expect seat_panel(cup, 2, [ann, bob]).status() == 204
    expect all_flights(cup) == judged

    // A new panel doesn't end a dispute either.
    expect offer(cup, bob, :novice, entered: ["Stout"]).status() == 204
    expect is_refused(seat_panel(cup, 2, [ann, ed]), 409, "judged")
    expect seat_panel(cup, 2, [ann, bob]).status() == 204
    expect all_flights(cup)[1].is_disputed

    expect erase_scores(cup, cup.organizer, 4).status() == 204
    expect held_up(cup) == [2]
    expect seat_panel(cup, 2, [ann, ed]).status() == 204 and held_up(cup).is_empty()
  })
}

test "nobody is seated at a category that they list, or have an entry in at any flight" {
  with_server(() => {
    (cup, ann) = lagers_and_stouts()
    (bob, flo) = (new_judge(cup, "Bob", :novice), signed_up("Flo"))
    for category in ["Stout", "Stout"] { _ = enter(cup, logged_in("Pat"), category) }
    _ = enter(cup, flo, "Stout")
    expect patch(cup, `{"sessions":[]}`).status() == 204
    expect draw_flights(cup).status() == 204
    before = drawn(cup)
    expect before[1..] == ["2 - [4, 5, 6] Ann Bob", "3 - [7, 8, 9] Ann Bob"]

    // Flo's stout is at flight 3, and she doesn't list it.
    expect offer(cup, flo, :novice).status() == 204
    cy = new_judge(cup, "Cy", :novice, entered: ["Stout"])
    for number in [2, 3] {
      for judge in [flo, cy] {
        expect is_refused(seat_panel(cup, number, [ann, judge]), 409, "own_category")
      }
    }

    expect offer(cup, bob, :novice, entered: ["Stout"]).status() == 204
    expect is_refused(seat_panel(cup, 2, [ann, bob]), 409, "own_category")
    expect drawn(cup) == before
    for judge in [flo, cy] { expect seat_panel(cup, 1, [ann, judge]).status() == 204 }
  })
}

// Ann and Bob have the lagers, and Di and Ed the stouts, both in AM. Flo is spare.
fn side_by_side() -> (Cup, List<Person>) {
  (cup, ann) = lagers_and_stouts()
  (bob, di) = (
    new_judge(cup, "Bob", :novice, entered: ["Stout"]),
    new_judge(cup, "Di", :certified, entered: ["Lager"]),
  )
  ed = new_judge(cup, "Ed", :novice)
  expect draw_flights(cup).status() == 204
  expect drawn(cup) == ["1 AM [1, 2, 3] Ann Bob", "2 AM [4, 5, 6] Di Ed"]
  (cup, [ann, bob, di, ed, new_judge(cup, "Flo", :novice)])
}

test "nobody is seated at two flights in one session" {
  with_server(() => {
    (cup, judges) = side_by_side()
    [ann, _, di, ed, flo] = judges else panic("there are five")
    before = drawn(cup)
    expect is_refused(seat_panel(cup, 1, [ann, ed]), 409, "double_booked") and drawn(cup) == before
    expect seat_panel(cup, 2, [di, flo]).status() == 204
      and seat_panel(cup, 1, [ann, ed]).status() == 204
    expect drawn(cup) == ["1 AM [1, 2, 3] Ann Ed", "2 AM [4, 5, 6] Di Flo"]
  })
}

test "a spare judge who's sent to two tables at once sits at only one" {
  set_time_limit(120s)
  with_server(() => {
    (cup, judges) = side_by_side()
    [ann, _, di, _, flo] = judges else panic("there are five")
    statuses = simulate(only: [], () => tasks.map_index(2, task => {
      seat_panel(cup, task + 1, [if task == 0 { ann } else { di }, flo]).status()
    }))

    if statuses == [204, 409] {
      expect drawn(cup) == ["1 AM [1, 2, 3] Ann Flo", "2 AM [4, 5, 6] Di Ed"]
    } else {
      expect statuses == [409, 204]
      expect drawn(cup) == ["1 AM [1, 2, 3] Ann Bob", "2 AM [4, 5, 6] Di Flo"]
    }
  })
}

test "scores that race a new panel are kept with the old one, or refused" {
  set_time_limit(120s)
  with_server(() => {
    SpareDay { cup, ann, bob, ed, .. } = spare_day()
    statuses = simulate(only: [], () => tasks.map_index(2, task => {
      if task == 0 { return seat_panel(cup, 2, [ann, ed]).status() }
      key_in(cup, bob, 4, [(ann.id, 38), (bob.id, 36)]).status()
    }))

    row = download(cup, "flights")[4]
    if statuses == [409, 200] {
      expect row == "2|4|Stout||AM|Ann (certified)|38|Bob (novice)|36"
    } else {
      expect statuses == [204, 403] and row == "2|4|Stout||AM|Ann (certified)||Ed (novice)|"
    }
  })
}

test "a judge who withdraws as they're seated is refused, or holds the flight up" {
  set_time_limit(120s)
  with_server(() => {
    SpareDay { cup, ann, ed, .. } = spare_day()
    statuses = simulate(only: [], () => tasks.map_index(2, task => {
      if task == 0 { return seat_panel(cup, 2, [ann, ed]).status() }
      withdraw_judge(cup, ed, ed).status()
    }))

    if statuses == [204, 204] {
      expect held_up(cup) == [2] and listed(cup).has("Ed (withdrawn)")
    } else {
      expect statuses == [409, 204] and drawn(cup) == first_draw
      expect listed(cup) == ["Ann", "Bob", "Cy", "Di"]
    }
  })
}
