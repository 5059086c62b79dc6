import tasks
import server/scenarios { becomes_true }
import ./model { Categories, Settings }
import ./testing/client {
  all_flights, discard_flights, draw_flights, drawn, enter, entries_seen_by, erase_scores,
  flights_seen_by, is_refused, judges_seen_by, key_in, new_cup, new_judge, notes_in, offer, patch,
  post_beer, signed_up, with_server, withdraw_entry, withdraw_judge,
}
import ./testing/days { JudgingDay, StoutTable, judging_day, stout_table }
import ./testing/samples { small_settings }

with scenarios

fn FlightView.entry_ids(self) -> List<Int> { @entries.map(bottle => bottle.id) }
fn FlightView.judge_ids(self) -> List<Text> { @panel.map(seat => seat.id) }

test "flights go by style, and keep judges from the categories that they entered" {
  with_server(() => {
    day = judging_day()
    flights = all_flights(day.cup)
    expect flights.map(flight => flight.number) == [1, 2]
    expect flights[0].entry_ids() == [1, 2, 3] and flights[1].entry_ids() == [4, 5]
    expect flights[0].judge_ids() == [day.jo.id, day.kim.id]
    expect flights[1].judge_ids() == [day.lee.id, day.kim.id]
  })
}

test "neighbors in the list share a flight, even if that splits a category" {
  with_server(() => {
    categories: Categories = ["Lager", "Stout", "Cider"]
    cup = new_cup(Settings {
      ..small_settings(),
      categories: json.AsText(categories),
      min_flight: 6,
      max_flight: 8,
    })

    pat = signed_up("Pat")
    for (category, count) in [("Lager", 2), ("Stout", 8), ("Cider", 4)] {
      for _ in 0..count { _ = enter(cup, pat, category) }
    }

    _ = (new_judge(cup, "Ann", :certified), new_judge(cup, "Bob", :novice))
    expect draw_flights(cup).status() == 204
    expect drawn(cup)
      == ["1 - [1, 2, 3, 4, 5, 6, 7] Ann Bob", "2 - [8, 9, 10, 11, 12, 13, 14] Ann Bob"]

    expect patch(cup, `{"categories":["Lager","Cider","Stout"]}`).status() == 204
    expect draw_flights(cup).status() == 204
    expect drawn(cup)
      == ["1 - [1, 2, 11, 12, 13, 14] Ann Bob", "2 - [3, 4, 5, 6, 7, 8, 9, 10] Ann Bob"]
  })
}

test "a judge sees their own flights, and not whose the beers are" {
  with_server(() => {
    day = judging_day()
    expect flights_seen_by(day.cup, day.lee).map(flight => flight.number) == [2]
    expect flights_seen_by(day.cup, day.ann).is_empty()
    seen = day.kim.client.get("{day.cup.path}/flights")
    for secret in ["The Brewer", "Old Faithful", day.ann.id] { expect not seen.contains(secret) }
  })
}

test "entries are closed until the organizer discards the flights" {
  with_server(() => {
    JudgingDay { cup, ann, jo, .. } = judging_day()
    expect post_beer(cup, jo, "Lager").text_at("code") == "entries_closed"
    expect draw_flights(cup, by: jo).status() == 403
    expect discard_flights(cup, by: jo).status() == 403
    expect discard_flights(cup).status() == 204
    expect all_flights(cup).is_empty()
    expect post_beer(cup, ann, "Lager").status() == 201
  })
}

test "a draw that can't be made says why" {
  with_server(() => {
    (cup, ann) = (new_cup(), signed_up("Ann"))
    _ = enter(cup, ann, "IPA")
    expect draw_flights(cup).text_at("code") == "sizes_dont_fit"

    _ = enter(cup, ann, "Sour")
    _ = new_judge(cup, "Kim", :novice)
    _ = new_judge(cup, "Jo", :certified, entered: ["Sour"])
    refusal = draw_flights(cup)
    expect refusal.text_at("code") == "too_few_judges" and refusal.contains("Sour")

    _ = new_judge(cup, "Lee", :master, entered: ["IPA"])
    expect draw_flights(cup).text_at("code") == "no_grouping"

    _ = new_judge(cup, "Max", :recognized)
    expect draw_flights(cup).status() == 204
  })
}

test "a rerun leaves a judged flight as it is" {
  with_server(() => {
    JudgingDay { cup, kim, lee, .. } = judging_day()
    expect key_in(cup, lee, 4, [(lee.id, 30), (kim.id, 33)]).status() == 200
    judged = all_flights(cup)[1]
    max = new_judge(cup, "Max", :novice)

    expect discard_flights(cup).text_at("code") == "judged"
    expect draw_flights(cup).status() == 204
    flights = all_flights(cup)
    expect flights[1] == judged and judged.is_judged
    expect flights[0].judge_ids().has(max.id) and not flights[0].is_judged
  })
}

test "an entry that its flight can spare leaves at once, unless judging has begun" {
  with_server(() => {
    JudgingDay { cup, ann, jo, kim, .. } = judging_day()
    expect withdraw_entry(cup, jo, 2).status() == 404
    expect withdraw_entry(cup, ann, 2).status() == 204
    expect flights_seen_by(cup, jo)[0].entry_ids() == [1, 3]
    expect key_in(cup, jo, 1, [(jo.id, 30), (kim.id, 33)]).status() == 200
    expect withdraw_entry(cup, ann, 3).text_at("code") == "judged"
  })
}

test "a flight that a withdrawal leaves short waits for a rerun" {
  with_server(() => {
    JudgingDay { cup, ann, jo, kim, lee } = judging_day()
    expect withdraw_entry(cup, cup.organizer, 5).status() == 204
    expect entries_seen_by(cup, jo).json_at("items.0.is_withdrawn") == "true"
    expect flights_seen_by(cup, kim).map(flight => flight.needs_rerun) == [false, true]
    expect key_in(cup, lee, 4, [(lee.id, 30), (kim.id, 33)]).text_at("code") == "needs_rerun"

    // Jo has no stout now, so is free to judge the one that's left.
    expect draw_flights(cup).status() == 204
    expect flights_seen_by(cup, jo).map(flight => flight.entry_ids()) == [[1, 2], [3, 4]]
    expect entries_seen_by(cup, jo).int_at("items.size") == 0
    expect entries_seen_by(cup, ann).int_at("items.size") == 4
  })
}

test "a rerun that fails changes nothing" {
  with_server(() => {
    JudgingDay { cup, jo, kim, .. } = judging_day()
    expect key_in(cup, jo, 1, [(jo.id, 30), (kim.id, 33)]).status() == 200
    expect withdraw_entry(cup, jo, 5).status() == 204
    before = all_flights(cup)
    expect draw_flights(cup).text_at("code") == "sizes_dont_fit"
    expect all_flights(cup) == before
  })
}

test "a judge who withdraws is replaced, except at a flight that has been judged" {
  with_server(() => {
    JudgingDay { cup, jo, kim, lee, .. } = judging_day()
    expect key_in(cup, jo, 1, [(jo.id, 30), (kim.id, 33)]).status() == 200
    expect withdraw_judge(cup, jo, kim).status() == 404
    expect kim.client.delete("{cup.path}/judges/me").status() == 204
    expect key_in(cup, lee, 4, [(lee.id, 30), (kim.id, 33)]).text_at("code") == "needs_rerun"
    expect key_in(cup, kim, 2, [(jo.id, 30), (kim.id, 33)]).text_at("code") == "not_on_panel"
    expect key_in(cup, jo, 2, [(jo.id, 30), (kim.id, 33)]).status() == 200
    expect draw_flights(cup).text_at("code") == "too_few_judges"

    max = new_judge(cup, "Max", :novice)
    expect draw_flights(cup).status() == 204
    panels = all_flights(cup).map(flight => flight.judge_ids())
    expect panels == [[jo.id, kim.id], [lee.id, max.id]]

    expect withdraw_judge(cup, cup.organizer, max).status() == 204
    _ = new_judge(cup, "Nat", :novice)
    expect draw_flights(cup).status() == 204
    expect judges_seen_by(cup, max).int_at("items.size") == 0
  })
}

test "a dispute outlasts a withdrawal and a rerun, and ends when the last scores are erased" {
  with_server(() => {
    StoutTable { cup, ann, bob, .. } = stout_table()
    expect key_in(cup, ann, 1, [(ann.id, 38), (bob.id, 36)]).status() == 200
    expect offer(cup, bob, :novice, entered: ["Stout"]).status() == 204
    expect withdraw_judge(cup, bob, bob).status() == 204
    cy = new_judge(cup, "Cy", :novice)
    expect draw_flights(cup).status() == 204
    kept = all_flights(cup)[0]
    expect kept.judge_ids() == [ann.id, bob.id] and kept.entries[0].score == 37 and kept.is_disputed

    expect erase_scores(cup, cup.organizer, 1).status() == 204
    erased = all_flights(cup)[0]
    expect not erased.is_disputed and erased.needs_rerun
    expect notes_in(cup, "results") == ["", "", ""]

    expect draw_flights(cup).status() == 204
    expect all_flights(cup)[0].judge_ids() == [ann.id, cy.id]
    expect key_in(cup, ann, 1, [(ann.id, 38), (cy.id, 36)]).status() == 200
  })
}

test "a dispute ends when a corrected offer makes the panel qualify again" {
  with_server(() => {
    StoutTable { cup, ann, bob, .. } = stout_table()
    expect key_in(cup, ann, 1, [(ann.id, 38), (bob.id, 36)]).status() == 200
    expect offer(cup, ann, :apprentice).status() == 204
    expect flights_seen_by(cup, ann)[0].is_disputed
    expect is_refused(key_in(cup, ann, 2, [(ann.id, 30), (bob.id, 31)]), 409, "disputed")

    expect offer(cup, ann, :certified).status() == 204
    stouts = flights_seen_by(cup, ann)[0]
    expect not stouts.is_disputed and stouts.entries[0].score == 37
    expect key_in(cup, ann, 2, [(ann.id, 30), (bob.id, 31)]).int_at("score") == 31
  })
}

test "a late conflict also counts at the judge's other flights, and in the rerun" {
  with_server(() => {
    StoutTable { cup, ann, bob, .. } = stout_table(stouts: 6)
    expect key_in(cup, ann, 1, [(ann.id, 38), (bob.id, 36)]).status() == 200
    expect offer(cup, bob, :novice, entered: ["Stout"]).status() == 204
    before = all_flights(cup)
    expect before.map(flight => flight.is_disputed) == [true, false]
    expect before.map(flight => flight.needs_rerun) == [false, true]
    expect notes_in(cup, "results") == ["disputed", "disputed", "disputed", "", "", ""]
    expect is_refused(draw_flights(cup), 409, "too_few_judges")

    cy = new_judge(cup, "Cy", :novice)
    expect draw_flights(cup).status() == 204
    after = all_flights(cup)
    expect after[0] == before[0] and after[1].judge_ids() == [ann.id, cy.id]
  })
}

test "a beer that's entered during the draw is either in a flight or refused" {
  set_time_limit(120s)
  with_server(() => {
    JudgingDay { cup, ann, .. } = judging_day()
    expect discard_flights(cup).status() == 204
    statuses = simulate(only: [], () => tasks.map_index(3, task => {
      if task == 0 { draw_flights(cup).status() } else { post_beer(cup, ann, "Stout").status() }
    }))

    expect statuses[0] == 204 and statuses[1..].all(status => status is 201 | 409)
    placed = all_flights(cup).sum(flight => flight.entries.size)
    expect placed == 5 + statuses.count(status => status == 201)
    expect placed == entries_seen_by(cup, cup.organizer).int_at("items.size")
  })
}

test "withdrawals at the same moment can't take a flight below the minimum" {
  set_time_limit(120s)
  with_server(() => {
    JudgingDay { cup, ann, jo, .. } = judging_day()
    statuses = simulate(only: [], () => {
      tasks.map_index(3, task => withdraw_entry(cup, ann, task + 1).status())
    })

    expect statuses == [204, 204, 204]
    expect flights_seen_by(cup, jo)[0].entries.map(bottle => bottle.is_withdrawn) == [true, true]
  })
}

test "scores that race a rerun are kept with their panel, or refused" {
  set_time_limit(120s)
  with_server(() => {
    JudgingDay { cup, jo, kim, .. } = judging_day()
    max = new_judge(cup, "Max", :novice)
    expect patch(cup, `{"panel_size":3}`).status() == 204
    statuses = simulate(only: [], () => tasks.map_index(2, task => {
      if task == 0 { return draw_flights(cup).status() }
      key_in(cup, jo, 1, [(jo.id, 30), (kim.id, 33)]).status()
    }))

    lagers = flights_seen_by(cup, jo)[0]
    if statuses == [204, 200] {
      expect lagers.judge_ids() == [jo.id, kim.id] and lagers.entries[0].scores == [30, 33]
    } else {
      expect statuses == [204, 400] and lagers.judge_ids().has(max.id) and not lagers.is_judged
    }
  })
}

test "a crash during a rerun leaves the old flights or the new ones" {
  set_time_limit(5m)
  with_server(() => {
    JudgingDay { cup, jo, .. } = judging_day()
    expect withdraw_entry(cup, jo, 5).status() == 204
    reply = simulate(() => draw_flights(cup))
    expect becomes_true(1m, () => jo.client.get("{cup.path}/flights").end is :status(200))
    ids = all_flights(cup).map(flight => flight.entry_ids())
    expect ids == [[1, 2], [3, 4]] or (ids == [[1, 2, 3], [4, 5]] and reply.end is not :status(204))
  })
}
