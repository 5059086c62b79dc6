import json
import server/scenarios { anonymous }
import ./accounts { Person, logged_in, signed_up }
import ./main { with_server }
import ./model { Settings }

with scenarios

pub fn small_settings() -> Settings {
  Settings {
    name: "Spring Cup",
    categories: json.AsText(["Lager", "IPA", "Stout", "Sour"]),
    min_flight: 2,
    max_flight: 3,
    panel_size: 2,
    max_spread: 7,
  }
}

// A competition on the scene's server.
pub data Cup { organizer: Person, path: Text }

pub fn new_cup(settings: Settings = small_settings()) -> Cup {
  organizer = logged_in("organizer")
  id = organizer.client.post("/competitions", json.encode(settings)).int_at("id")
  Cup { organizer, path: "/competitions/{id}" }
}

test "only an organizer creates a competition, and anyone can read its settings" {
  with_server(() => {
    body = json.encode(small_settings())
    expect anonymous().post("/competitions", body).status() == 401
    expect signed_up("ann").client.post("/competitions", body).status() == 403
    expect anonymous().get("/competitions").int_at("items.size") == 0

    cup = new_cup()
    expect anonymous().get("/competitions").text_at("items.0.name") == "Spring Cup"
    expect anonymous().get(cup.path).body == body
    expect anonymous().get("/competitions/99").status() == 404
  })
}

test "settings that make no sense are refused" {
  with_server(() => {
    organizer = logged_in("organizer")
    for (good, bad) in [
      (`"min_flight":2`, `"min_flight":4`),
      (`"min_flight":2`, `"min_flight":0`),
      (`"panel_size":2`, `"panel_size":0`),
      (`"max_spread":7`, `"max_spread":-1`),
      (`"Lager"`, `"ipa"`),
      (`"Lager"`, `"IPA "`),
      (`"Lager"`, `" "`),
      (`"Lager"`, `"La\u0000ger"`),
      (`"Lager","IPA","Stout","Sour"`, ""),
    ] {
      body = json.encode(small_settings()).replace(good, bad)
      expect organizer.client.post("/competitions", body).status() == 400
    }
  })
}
