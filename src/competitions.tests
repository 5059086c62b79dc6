import json
import tasks
import server/scenarios { anonymous, kill, start }
import ./testing/client {
  all_flights, download, draw_flights, drawn, entries_seen_by, is_refused, key_in, logged_in,
  new_cup, new_judge, patch, signed_up, with_server, withdraw_entry,
}
import ./testing/days { JudgingDay, StoutTable, am_and_pm, judging_day, stout_table }
import ./testing/samples { small_settings }

with scenarios

test "only an organizer creates a competition, and anyone can read its settings" {
  with_server(() => {
    body = json.encode(small_settings())
    expect anonymous().post("/competitions", body).status() == 401
    expect signed_up("Ann").client.post("/competitions", body).status() == 403
    expect anonymous().get("/competitions").int_at("items.size") == 0

    cup = new_cup()
    expect anonymous().get("/competitions").text_at("items.0.name") == "Spring Cup"
    expect anonymous().get(cup.path).body == body
    expect anonymous().get("/competitions/99").status() == 404
  })
}

test "settings that make no sense are refused" {
  with_server(() => {
    organizer = logged_in("organizer")
    for (good, bad) in [
      (`"min_flight":2`, `"min_flight":4`),
      (`"min_flight":2`, `"min_flight":0`),
      (`"panel_size":2`, `"panel_size":0`),
      (`"max_spread":7`, `"max_spread":-1`),
      (`"Lager"`, `"ipa"`),
      (`"Lager"`, `"IPA "`),
      (`"Lager"`, `" "`),
      (`"Lager"`, `"La\u0000ger"`),
      (`"Lager","IPA","Stout","Sour"`, ""),
    ] {
      body = json.encode(small_settings()).replace(good, bad)
      expect organizer.client.post("/competitions", body).status() == 400
    }
  })
}

test "settings can change as long as what's there still fits them" {
  with_server(() => {
    JudgingDay { cup, jo, kim, .. } = judging_day()
    _ = new_judge(cup, "Max", :novice, entered: ["Sour"])
    expect key_in(cup, jo, 1, [(jo.id, 30), (kim.id, 35)]).status() == 200
    expect patch(cup, `{"max_spread":9}`, by: jo).status() == 403
    expect patch(cup, `{"min_flight":4}`).status() == 400
    for change in [
      `{"min_flight":3}`,
      `{"max_flight":2}`,
      `{"max_spread":4}`,
      `{"categories":["Lager","IPA","Sour"]}`,
      `{"categories":["Lager","IPA","Stout"]}`,
    ] {
      expect patch(cup, change).text_at("code") == "in_use"
    }

    change = `{"max_spread":5,"categories":["Lager","Stout","Sour","Mead"]}`
    expect patch(cup, change).status() == 204
    expect anonymous().get(cup.path).text_at("categories.3") == "Mead"
  })
}

test "a lower minimum lets the last entry be judged after a late withdrawal" {
  with_server(() => {
    JudgingDay { cup, jo, kim, .. } = judging_day()
    expect key_in(cup, jo, 1, [(jo.id, 30), (kim.id, 33)]).status() == 200
    expect withdraw_entry(cup, jo, 5).status() == 204
    expect patch(cup, `{"min_flight":1}`).status() == 204
    expect draw_flights(cup).status() == 204
    expect all_flights(cup).map(flight => flight.entries.size) == [3, 1]
  })
}

test "a lower minimum frees a short flight without a rerun" {
  with_server(() => {
    day = stout_table(am_and_pm)
    StoutTable { cup, pat, ann, .. } = day
    expect patch(cup, `{"sessions_begun":2}`).status() == 204
    for id in [1, 2] { expect withdraw_entry(cup, pat, id).status() == 204 }

    expect drawn(cup) == ["1 AM [2, 3] Ann Bob"] and day.flight().needs_rerun

    expect patch(cup, `{"min_flight":1}`).status() == 204
    for _ in 0..2 {
      expect drawn(cup) == ["1 AM [3] Ann Bob"] and not day.flight().needs_rerun
      expect entries_seen_by(cup, pat).int_at("items.size") == 1
      expect download(cup, "flights")[1..] == ["1|3|Stout||AM|Ann (certified)||Bob (novice)|"]
      kill()
      start([])
    }

    expect day.score(ann, 3, 30, 33).status() == 200
  })
}

test "a flight loses only the withdrawn entries that it can spare, once the settings fit" {
  with_server(() => {
    day = stout_table(am_and_pm)
    StoutTable { cup, pat, .. } = day
    expect patch(cup, `{"min_flight":3}`).status() == 204
    for id in [3, 1] { expect withdraw_entry(cup, pat, id).status() == 204 }

    expect is_refused(patch(cup, `{"min_flight":1,"max_flight":2}`), 409, "in_use")
    expect day.flight().entries.map(bottle => bottle.is_withdrawn) == [true, false, true]

    expect patch(cup, `{"min_flight":2}`).status() == 204
    expect drawn(cup) == ["1 AM [2, 3] Ann Bob"] and day.flight().needs_rerun
    expect patch(cup, `{"min_flight":1}`).status() == 204
    expect drawn(cup) == ["1 AM [2] Ann Bob"] and not day.flight().needs_rerun
  })
}

test "a withdrawal that races a lower minimum doesn't leave its flight waiting" {
  set_time_limit(120s)
  with_server(() => {
    day = stout_table(am_and_pm)
    StoutTable { cup, pat, .. } = day
    expect patch(cup, `{"min_flight":3}`).status() == 204
    statuses = simulate(only: [], () => tasks.map_index(2, task => {
      if task == 0 { return patch(cup, `{"min_flight":2}`).status() }
      withdraw_entry(cup, pat, 1).status()
    }))

    expect statuses == [204, 204]
    expect drawn(cup) == ["1 AM [2, 3] Ann Bob"] and not day.flight().needs_rerun
  })
}

fn longest_names(count: Size) -> Text {
  List.filled_by(count, n => `"` + n.zero_pad(3) + `\ud83c\udf7a`.repeat(97) + `"`).join(",")
}

test "the longest lists of categories and sessions fit in a request" {
  with_server(() => {
    (organizer, categories, sessions) =
      (logged_in("organizer"), longest_names(200), longest_names(20))
    body = json.encode(small_settings())
      .replace(`"Lager","IPA","Stout","Sour"`, categories)
      .replace(`"sessions":[]`, `"sessions":[` + sessions + "]")
    expect organizer.client.post("/competitions", body).status() == 201

    offer = `{"name":"Jo","rank":"novice","qualifications":"`
      + `\ud83c\udf7a`.repeat(1_000)
      + `","entered":[`
      + categories
      + `],"away":[`
      + sessions
      + "]}"
    expect organizer.client.put("/competitions/1/judges/me", offer).status() == 204
  })
}
