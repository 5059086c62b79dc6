import json
import tasks
import server/scenarios { kill, start }
import ./testing/client {
  Cup, Person, all_flights, appoint, discard_flights, draw_flights, enter, flights_seen_by,
  is_refused, judges_seen_by, key_in, new_cup, new_judge, offer, post_beer, signed_up, unbar,
  with_server, withdraw_judge,
}
import ./testing/days { JudgingDay, StoutTable, am_and_pm, judging_day, spare_judges, stout_table }
import ./testing/samples { organizer_caller, small_settings, two_flights }

with scenarios

fn barred_seen_by(cup: Cup, person: Person) -> List<(Text, Text)> {
  json.decode<JudgeList>(judges_seen_by(cup, person).body).barred.map(bar => (bar.id, bar.email))
}

test "a judge lists their rank and categories, and can change them" {
  with_server(() => {
    cup = new_cup()
    jo = new_judge(cup, "Jo", :novice, entered: ["Stout"])
    expect offer(cup, jo, :certified, entered: ["Sour", "IPA", "Sour"]).status() == 204
    expect offer(cup, jo, :master, entered: ["Mead"]).text_at("code") == "unknown_category"
    expect jo.client.put("{cup.path}/judges/me", `{"name":"Jo","rank":"master"}`).status() == 400

    seen = judges_seen_by(cup, jo)
    expect seen.int_at("items.size") == 1 and seen.text_at("items.0.rank") == "certified"
    expect seen.json_at("items.0.entered") == `["IPA","Sour"]`
  })
}

test "only the organizer sees other judges" {
  with_server(() => {
    cup = new_cup()
    (jo, _) = (new_judge(cup, "Jo", :novice), new_judge(cup, "Kim", :master))
    expect judges_seen_by(cup, cup.organizer).int_at("items.size") == 2
    expect not judges_seen_by(cup, jo).contains("kim@example.com")
  })
}

test "a full competition takes no new judge, but its own can still make changes" {
  var competition = Competition { settings: small_settings() }
  form = JudgeForm { name: "Jo", rank: :novice, entered: [] }
  for n in 0..300 { register(edit competition, "judge {n}", form) }
  expect register(edit competition, "jo", form) fails error.Error { status: 409, .. }
  register(edit competition, "judge 7", form)
}

test "a bar takes none of the places for judges, and is the first reason for a refusal" {
  var competition = Competition { settings: small_settings() }
  form = JudgeForm { name: "Jo", rank: :novice, entered: [] }
  for n in 0..300 { register(edit competition, "judge {n}", form) }
  withdraw(edit competition, organizer_caller(), "judge 7")
  register(edit competition, "jo", form)

  mead = JudgeForm { ..form, entered: ["Mead"] }
  expect register(edit competition, "judge 7", mead) fails error.Error { code: "barred", .. }
}

test "a judge disputes a judged flight by listing its category, or leaving it with no ranked judge" {
  var competition = two_flights()
  competition.entries[1].scores = json.AsText([30, 31])
  form = JudgeForm { name: "Jo", rank: :national, entered: ["Stout"] }
  register(edit competition, "jo", form)
  expect not competition.is_disputed(1)
  register(edit competition, "jo", JudgeForm { ..form, entered: ["Lager"] })
  expect competition.is_disputed(1)
  register(edit competition, "jo", JudgeForm { ..form, rank: :novice })
  expect competition.is_disputed(1)

  register(edit competition, "kim", JudgeForm { name: "Kim", rank: :recognized, entered: [] })
  expect not competition.is_disputed(1)

  // Her rank still counts once she has withdrawn.
  withdraw(edit competition, Caller { id: "kim", is_organizer: false }, "kim")
  expect not competition.is_disputed(1)
}

test "a judge who lists a category after the draw doesn't score it, and the rerun moves them" {
  with_server(() => {
    (cup, ann) = (new_cup(), signed_up("Ann"))
    jo = new_judge(cup, "Jo", :certified, entered: ["IPA"])
    kim = new_judge(cup, "Kim", :novice, entered: ["Stout"])
    lee = new_judge(cup, "Lee", :master, entered: ["Lager"])
    for category in ["Lager", "Lager", "IPA", "IPA", "Stout", "Stout"] {
      _ = enter(cup, ann, category)
    }

    // The IPAs can't be discarded now, and no rerun can do without Jo, who has to lead the lagers.
    expect draw_flights(cup).status() == 204
    expect key_in(cup, lee, 3, [(lee.id, 30), (kim.id, 33)]).status() == 200

    expect offer(cup, jo, :certified, entered: ["IPA", "Stout"]).status() == 204
    expect all_flights(cup).map(flight => flight.needs_rerun) == [false, false, true]
    expect key_in(cup, lee, 5, [(lee.id, 30), (jo.id, 33)]).text_at("code") == "needs_rerun"

    max = new_judge(cup, "Max", :novice)
    expect draw_flights(cup).status() == 204
    expect flights_seen_by(cup, jo).map(flight => flight.number) == [1]
    expect key_in(cup, lee, 5, [(lee.id, 30), (max.id, 33)]).status() == 200
  })
}

test "a flight whose only ranked judge lowers their rank waits for a rerun" {
  with_server(() => {
    JudgingDay { cup, jo, kim, .. } = judging_day()
    expect offer(cup, jo, :apprentice).status() == 204
    expect key_in(cup, jo, 1, [(jo.id, 30), (kim.id, 33)]).text_at("code") == "needs_rerun"

    max = new_judge(cup, "Max", :recognized)
    expect draw_flights(cup).status() == 204
    lagers = all_flights(cup)[0]
    expect lagers.panel[0].id == max.id and not lagers.needs_rerun
  })
}

test "a judge whom the organizer withdrew can't come back" {
  with_server(() => {
    StoutTable { cup, ann, bob, .. } = stout_table()
    expect withdraw_judge(cup, cup.organizer, bob).status() == 204
    expect is_refused(offer(cup, bob, :novice), 403, "barred")
    expect is_refused(key_in(cup, bob, 1, [(ann.id, 0), (bob.id, 0)]), 403, "not_on_panel")
    expect all_flights(cup)[0].needs_rerun

    expect barred_seen_by(cup, cup.organizer) == [(bob.id, "bob@example.com")]
    expect barred_seen_by(cup, bob) == [(bob.id, "bob@example.com")]
    expect judges_seen_by(cup, ann).json_at("barred") == "[]"
  })
}

test "a bar outlasts a rerun, a discard and a restart, and is on judging one competition" {
  with_server(() => {
    StoutTable { cup, ann, bob, .. } = stout_table()
    expect withdraw_judge(cup, cup.organizer, bob).status() == 204
    cy = new_judge(cup, "Cy", :novice)
    expect draw_flights(cup).status() == 204
    expect all_flights(cup)[0].panel.map(seat => seat.id) == [ann.id, cy.id]
    expect not judges_seen_by(cup, cup.organizer).json_at("items").contains(bob.id)
    expect barred_seen_by(cup, cup.organizer) == [(bob.id, "bob@example.com")]

    expect discard_flights(cup).status() == 204
    kill()
    start([])
    expect is_refused(offer(cup, bob, :novice), 403, "barred")
    expect post_beer(cup, bob, "Lager").status() == 201
    expect offer(new_cup(), bob, :novice).status() == 204
  })
}

test "withdrawing one's own offer bars nobody, and doesn't head off a bar" {
  with_server(() => {
    StoutTable { cup, bob, .. } = stout_table()
    expect withdraw_judge(cup, bob, bob).status() == 204
    expect offer(cup, bob, :novice).status() == 204
    expect withdraw_judge(cup, bob, bob).status() == 204
    expect withdraw_judge(cup, cup.organizer, bob).status() == 204
    expect is_refused(offer(cup, bob, :novice), 403, "barred")

    expect offer(cup, cup.organizer, :novice).status() == 204
    expect withdraw_judge(cup, cup.organizer, cup.organizer).status() == 204
    expect offer(cup, cup.organizer, :novice).status() == 204
  })
}

test "only an organizer lifts a bar, and the judge then has to offer again" {
  with_server(() => {
    StoutTable { cup, ann, bob, .. } = stout_table()
    expect withdraw_judge(cup, cup.organizer, bob).status() == 204
    for member in [bob, ann] { expect unbar(cup, member, bob).status() == 403 }
    expect unbar(new_cup(), cup.organizer, bob).status() == 404
    expect unbar(cup, cup.organizer, bob).status() == 204
    expect unbar(cup, cup.organizer, bob).status() == 404
    expect barred_seen_by(cup, cup.organizer).is_empty()
    expect judges_seen_by(cup, bob).json_at("items.0.is_withdrawn") == "true"
    expect all_flights(cup)[0].needs_rerun

    expect offer(cup, bob, :novice).status() == 204
    expect not all_flights(cup)[0].needs_rerun
    expect key_in(cup, bob, 1, [(ann.id, 38), (bob.id, 35)]).int_at("score") == 37
  })
}

test "a barred judge is shown no flights, until the bar is lifted or they're an organizer" {
  with_server(() => {
    StoutTable { cup, ann, bob, .. } = stout_table()
    expect key_in(cup, bob, 1, [(ann.id, 0), (bob.id, 0)]).status() == 200
    expect withdraw_judge(cup, cup.organizer, bob).status() == 204
    expect flights_seen_by(cup, bob).is_empty()
    expect flights_seen_by(cup, ann).map(flight => flight.number) == [1]

    restored = match each(0..2) {
      0 => unbar(cup, cup.organizer, bob)
      else => appoint(cup.organizer, "bob@example.com")
    }

    expect restored.status() == 204
    expect flights_seen_by(cup, bob).map(flight => flight.number) == [1]
  })
}

test "a barred judge who's made an organizer can lift their own bar, and then offer again" {
  with_server(() => {
    day = stout_table(am_and_pm)
    StoutTable { cup, bob, .. } = day
    _ = spare_judges(cup)
    expect withdraw_judge(cup, cup.organizer, bob).status() == 204
    expect appoint(cup.organizer, "bob@example.com").status() == 204
    expect is_refused(offer(cup, bob, :novice), 403, "barred")
    expect unbar(cup, bob, bob).status() == 204 and day.flight().needs_rerun
    expect offer(cup, bob, :novice).status() == 204 and not day.flight().needs_rerun
  })
}

test "the barred are listed in the order of their ids" {
  var competition = Competition { settings: small_settings() }
  addresses: Map<Text, Text> =
    Map.of_pairs([("m2", "a@example.com"), ("m3", "b@example.com"), ("m1", "c@example.com")])
  for id, _ in addresses { competition.bars[id] = Bar {} }
  seen = seen_by(organizer_caller(), competition, addresses)
  expect seen.barred.map(bar => bar.id) == ["m1", "m2", "m3"]
}

test "an offer that races the organizer's withdrawal doesn't get past the bar" {
  set_time_limit(120s)
  with_server(() => {
    cup = new_cup()
    bob = new_judge(cup, "Bob", :novice)
    statuses = simulate(only: [], () => tasks.map_index(2, task => {
      if task == 0 { return withdraw_judge(cup, cup.organizer, bob).status() }
      offer(cup, bob, :master).status()
    }))

    expect statuses == [204, 204] or statuses == [204, 403]
    expect judges_seen_by(cup, cup.organizer).int_at("items.size") == 0
    expect is_refused(offer(cup, bob, :novice), 403, "barred")
  })
}

expect Rank.all.filter(rank => not rank.is_ranked) == [:novice, :apprentice]
