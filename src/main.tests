// Scenes run the real server beside an empty database, on a simulated network and clock.
import json
import server/access_test { Customer }
import server/scenarios
import ./model { PanelSize, Rank, Settings }
import ./testing/client {
  appoint, draw_flights, key_in, new_cup, new_judge, offer, patch, post_beer, seat_panel, signed_up,
  with_server, withdraw_entry, withdraw_judge,
}
import ./testing/samples { small_settings }

// Each customer is a brewer and a judge, in a competition whose judging has begun.
fn set_up_customer(name: Str) -> Customer {
  cup_settings = Settings {
    ..small_settings(),
    panel_size: 1,
    max_flight: 4,
    sessions: json.AsText(["AM", "PM", "Night", "Late"]),
  }

  cup = new_cup(cup_settings)
  (brewer, judge) = (signed_up(name), new_judge(cup, "{name}-judge", :certified))

  // The brewer judges the judge's lagers, so that each has both entries and a flight to be shown.
  for rank in [Rank.apprentice, :certified] {
    offered = offer(cup, brewer, rank, entered: ["IPA", "Sour"], away: ["Night", "Late"])
    expect offered.status() == 204
  }

  for _ in 0..2 {
    expect post_beer(cup, judge, "Lager", "{name}'s lager").status() == 201
  }

  ids = ["IPA", "IPA", "Sour", "Sour", "Sour"].map(category => {
    post_beer(cup, brewer, category, "{name}'s ale").int_at("id")
  })

  expect draw_flights(cup).status() == 204
  expect key_in(cup, judge, ids[0], [(judge.id, 30)]).status() == 200
  expect withdraw_entry(cup, brewer, ids[4]).status() == 204

  // The last judge sits at the lagers for a while, and then is barred.
  barred = new_judge(cup, "{name}-barred", :novice)
  for panel in [[brewer, barred][..], [brewer]] {
    resized = json.encode(Settings { ..cup_settings, panel_size: PanelSize(panel.size) })
    expect patch(cup, resized).status() == 204
    expect seat_panel(cup, 1, panel).status() == 204
  }

  expect withdraw_judge(cup, cup.organizer, barred).status() == 204
  expect appoint(cup.organizer, "{name}-barred@example.com").status() == 204
  Customer {
    people: [brewer.client, judge.client],
    staff: [cup.organizer.client],
    staff_only: [
      "PUT /organizers",
      "POST /competitions",
      "PATCH /competitions/:id",
      "POST /competitions/:id/flights",
      "DELETE /competitions/:id/flights",
      "PUT /competitions/:id/flights/:flight/panel",
      "DELETE /competitions/:id/entries/:entry/scores",
      "DELETE /competitions/:id/bars/:judge",
      "/competitions/:id/flights.csv",
      "/competitions/:id/schedule.csv",
      "/competitions/:id/results.csv",
    ],
  }
}

// This finds each route by itself, and fails if one customer can see or change another's data.
test "each route keeps people apart" with scenarios {
  set_time_limit(5m)
  access_test.run(with_server, set_up_customer, [
    :shared("GET /competitions"),
    :shared("GET /competitions/:id"),
    // Anyone may enter or judge any competition.
    :shared_input("POST /competitions/:id/entries", "id"),
    :shared_input("PUT /competitions/:id/judges/me", "id"),
    // These list the caller's own part in any competition, which may be none.
    :shared_input("GET /competitions/:id/entries", "id"),
    :shared_input("GET /competitions/:id/judges", "id"),
    :shared_input("GET /competitions/:id/flights", "id"),
  ])
}
