import server/scenarios { anonymous }
import ./testing/client {
  Cup, Person, enter, entries_seen_by, new_cup, post_beer, signed_up, with_server,
}
import ./testing/samples { small_settings }

with scenarios

test "an entry is seen by its entrant and the organizer alone" {
  with_server(() => {
    (cup, ann, bo) = (new_cup(), signed_up("Ann"), signed_up("Bo"))
    id = enter(cup, ann, "IPA")
    expect entries_seen_by(cup, ann).int_at("items.0.id") == id
    expect entries_seen_by(cup, cup.organizer).text_at("items.0.email") == "ann@example.com"
    expect entries_seen_by(cup, bo).int_at("items.size") == 0
    expect entries_seen_by(new_cup(), ann).int_at("items.size") == 0
    expect anonymous().get("{cup.path}/entries").status() == 401
  })
}

test "an entry needs an account, a competition and one of its categories" {
  with_server(() => {
    (cup, ann) = (new_cup(), signed_up("Ann"))
    expect post_beer(cup, Person { ..copy ann, client: anonymous() }, "IPA").status() == 401
    expect post_beer(Cup { ..copy cup, path: "/competitions/99" }, ann, "IPA").status() == 404
    expect post_beer(cup, ann, "ipa").text_at("code") == "unknown_category"
  })
}

test "a retry doesn't enter a beer twice, even if a reply is lost" {
  with_server(() => {
    (cup, ann) = (new_cup(), signed_up("Ann"))
    retrying = Person { ..copy ann, client: ann.client.with_header("idempotency-key", "k") }
    _ = simulate(only: [:lost_reply], () => post_beer(cup, retrying, "IPA"))
    expect post_beer(cup, retrying, "IPA").status() == 201
    expect entries_seen_by(cup, ann).int_at("items.size") == 1
  })
}

test "an entrant and a competition each have a quota" {
  var competition = Competition { settings: small_settings() }
  new = NewEntry { brewer: "Ann", beer: "Old Faithful", category: "IPA" }
  for id in 0..100 { register(edit competition, "ann", id, new) }
  expect register(edit competition, "ann", 100, new) fails error.Error { status: 409, .. }
  for id in 100..2_000 { register(edit competition, "entrant {id}", id, new) }
  expect register(edit competition, "bo", 2_000, new) fails error.Error { status: 409, .. }
}
