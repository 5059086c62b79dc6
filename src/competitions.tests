import json
import server/scenarios { anonymous }
import ./accounts { Person, logged_in, signed_up }
import ./flights { JudgingDay, flights_seen_by, judging_day, post_flights }
import ./judges { new_judge }
import ./main { with_server }
import ./model { Settings }
import ./scores { key_in }

with scenarios

pub fn small_settings() -> Settings {
  Settings {
    name: "Spring Cup",
    categories: json.AsText(["Lager", "IPA", "Stout", "Sour"]),
    min_flight: 2,
    max_flight: 3,
    panel_size: 2,
    max_spread: 7,
  }
}

// A competition on the scene's server.
pub data Cup { organizer: Person, path: Text }

pub fn new_cup(settings: Settings = small_settings()) -> Cup {
  organizer = logged_in("organizer")
  id = organizer.client.post("/competitions", json.encode(settings)).int_at("id")
  Cup { organizer, path: "/competitions/{id}" }
}

test "only an organizer creates a competition, and anyone can read its settings" {
  with_server(() => {
    body = json.encode(small_settings())
    expect anonymous().post("/competitions", body).status() == 401
    expect signed_up("ann").client.post("/competitions", body).status() == 403
    expect anonymous().get("/competitions").int_at("items.size") == 0

    cup = new_cup()
    expect anonymous().get("/competitions").text_at("items.0.name") == "Spring Cup"
    expect anonymous().get(cup.path).body == body
    expect anonymous().get("/competitions/99").status() == 404
  })
}

test "settings that make no sense are refused" {
  with_server(() => {
    organizer = logged_in("organizer")
    for (good, bad) in [
      (`"min_flight":2`, `"min_flight":4`),
      (`"min_flight":2`, `"min_flight":0`),
      (`"panel_size":2`, `"panel_size":0`),
      (`"max_spread":7`, `"max_spread":-1`),
      (`"Lager"`, `"ipa"`),
      (`"Lager"`, `"IPA "`),
      (`"Lager"`, `" "`),
      (`"Lager"`, `"La\u0000ger"`),
      (`"Lager","IPA","Stout","Sour"`, ""),
    ] {
      body = json.encode(small_settings()).replace(good, bad)
      expect organizer.client.post("/competitions", body).status() == 400
    }
  })
}

test "settings can change as long as what's there still fits them" {
  with_server(() => {
    JudgingDay { cup, jo, kim, .. } = judging_day()
    _ = new_judge(cup, "max", :novice, ["Sour"])
    expect key_in(cup, jo, 1, [(jo.id, 30), (kim.id, 35)]).status() == 200
    expect jo.client.patch(cup.path, `{"max_spread":9}`).status() == 403
    expect cup.organizer.client.patch(cup.path, `{"min_flight":4}`).status() == 400
    for change in [
      `{"min_flight":3}`,
      `{"max_flight":2}`,
      `{"max_spread":4}`,
      `{"categories":["Lager","IPA","Sour"]}`,
      `{"categories":["Lager","IPA","Stout"]}`,
    ] {
      expect cup.organizer.client.patch(cup.path, change).text_at("code") == "in_use"
    }

    change = `{"max_spread":5,"categories":["Lager","Stout","Sour","Mead"]}`
    expect cup.organizer.client.patch(cup.path, change).status() == 204
    expect anonymous().get(cup.path).text_at("categories.3") == "Mead"
  })
}

test "a lower minimum lets the last entry be judged after a late withdrawal" {
  with_server(() => {
    JudgingDay { cup, jo, kim, .. } = judging_day()
    expect key_in(cup, jo, 1, [(jo.id, 30), (kim.id, 33)]).status() == 200
    expect jo.client.delete("{cup.path}/entries/5").status() == 204
    expect cup.organizer.client.patch(cup.path, `{"min_flight":1}`).status() == 204
    expect post_flights(cup).status() == 204
    expect flights_seen_by(cup, cup.organizer).map(flight => flight.entries.size) == [3, 1]
  })
}

fn longest_names(count: Size) -> Text {
  List.filled_by(count, n => `"` + n.zero_pad(3) + `\ud83c\udf7a`.repeat(97) + `"`).join(",")
}

test "the longest lists of categories and sessions fit in a request" {
  with_server(() => {
    (organizer, categories, sessions) =
      (logged_in("organizer"), longest_names(200), longest_names(20))
    body = json.encode(small_settings())
      .replace(`"Lager","IPA","Stout","Sour"`, categories)
      .replace(`"sessions":[]`, `"sessions":[` + sessions + "]")
    expect organizer.client.post("/competitions", body).status() == 201

    offer = `{"name":"Jo","rank":"novice","qualifications":"`
      + `\ud83c\udf7a`.repeat(1_000)
      + `","entered":[`
      + categories
      + `],"away":[`
      + sessions
      + "]}"
    expect organizer.client.put("/competitions/1/judges/me", offer).status() == 204
  })
}
