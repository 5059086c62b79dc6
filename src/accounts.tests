import tasks
import server/scenarios { anonymous, becomes_true, checkpoint, kill, set_peer, start, wait }
import ./testing/client {
  appoint, enter, entries_seen_by, erase_scores, form_for, is_refused, judges_seen_by, logged_in,
  mailed_code, new_cup, new_judge, offer, post_log_in, post_sign_up, signed_up, with_server,
  withdraw_judge,
}
import ./testing/days { StoutTable, am_and_pm, spare_judges, stout_table }

with scenarios

test "signing up takes the code that was mailed to that address" {
  with_server(() => {
    code = mailed_code("ann")
    expect post_sign_up("ann", "aaaa-bbbb-cccc").text_at("code") == "bad_code"
    expect post_sign_up("bo", code).text_at("code") == "bad_code"
    expect post_log_in("ann", "a good password").status() == 401
    expect post_log_in("bo", "a good password").status() == 401
    expect post_sign_up("ann", code).status() == 201
  })
}

test "a code expires after an hour" {
  with_server(() => {
    code = mailed_code("ann")
    wait(61m)
    expect post_sign_up("ann", code).text_at("code") == "bad_code"
  })
}

test "an address has one account, and only its owner finds that out" {
  with_server(() => {
    _ = signed_up("Ann")
    expect post_sign_up("ann", "aaaa-bbbb-cccc").status() == 403
    expect post_sign_up("ANN", mailed_code("ANN")).status() == 409
  })
}

test "a code is mailed once the relay is back" {
  with_server(() => {
    set_peer("smtp", :down)
    expect anonymous().post("/codes", form_for("ann").finish()).status() == 202
    wait(10s)
    set_peer("smtp", :ok)
    since = checkpoint()
    expect becomes_true(5m, () => not since.outgoing_calls("MAIL ann@example.com").is_empty())
  })
}

test "logging in takes the password, and logging out ends the session" {
  with_server(() => {
    id = signed_up("Ann").id
    expect post_log_in("ann", "a wrong password").status() == 401
    ann = logged_in("Ann")
    expect ann.id == id
    expect ann.client.post("/logout", "").status() == 204
    expect ann.client.post("/logout", "").status() == 401
    expect post_log_in("organizer", "a good password").status() == 200
  })
}

test "an organizer who entered a category has another member correct its scores" {
  with_server(() => {
    day = stout_table(am_and_pm, organizer_enters: true)
    StoutTable { cup, pat, ann, .. } = day
    (di, _) = spare_judges(cup)
    expect day.score(ann, 1, 3, 3).status() == 200
    expect is_refused(day.score(cup.organizer, 1, 33, 33), 403, "own_category")

    for email in ["di@example.com", "nobody@example.com"] {
      expect appoint(di, email).status() == 403
    }

    expect appoint(cup.organizer, "nobody@example.com").status() == 404
    for _ in 0..2 {
      expect appoint(cup.organizer, "DI@EXAMPLE.COM").status() == 204
    }

    expect day.score(di, 1, 33, 33).int_at("score") == 33

    expect appoint(di, "pat@example.com").status() == 204
    expect is_refused(erase_scores(cup, pat, 1), 403, "own_category")

    kill()
    start([])
    expect logged_in("Di").client.get("{cup.path}/results.csv").status() == 200
    expect logged_in("Ann").client.get("{cup.path}/results.csv").status() == 403
  })
}

test "only an organizer appoints one, and only by the whole address of an account" {
  with_server(() => {
    (organizer, ann) = (logged_in("organizer"), signed_up("Ann"))
    expect anonymous().put("/organizers", form_for("ann").finish()).status() == 401
    expect ann.client.put("/organizers", "\{}").status() == 403
    expect organizer.client.put("/organizers", "\{}").status() == 400

    // Bo has been mailed a code, but hasn't signed up.
    _ = mailed_code("bo")
    for email in [
      "bo@example.com",
      "",
      "ann",
      "%@example.com",
      "ann+2@example.com",
    ] {
      expect appoint(organizer, email).status() == 404
    }

    expect appoint(organizer, "ann\u{0}@example.com").status() == 400
    expect appoint(organizer, "Organizer@example.com").status() == 204
    expect appoint(ann, "ann@example.com").status() == 403
  })
}

test "a new organizer keeps their entries, offers and bars" {
  with_server(() => {
    (cup, other_cup) = (new_cup(), new_cup())
    bob = new_judge(cup, "Bob", :novice, entered: ["IPA"])
    _ = enter(cup, bob, "IPA")
    expect offer(other_cup, bob, :novice).status() == 204
    expect withdraw_judge(other_cup, cup.organizer, bob).status() == 204
    before = [entries_seen_by(cup, bob).body, judges_seen_by(cup, bob).body]

    expect appoint(cup.organizer, "bob@example.com").status() == 204
    expect [entries_seen_by(cup, bob).body, judges_seen_by(cup, bob).body] == before
    expect is_refused(offer(other_cup, bob, :novice), 403, "barred")
  })
}

test "two requests at once to appoint the same member both succeed" {
  set_time_limit(120s)
  with_server(() => {
    (organizer, ann) = (logged_in("organizer"), signed_up("Ann"))
    statuses = simulate(only: [], () => {
      tasks.map_index(2, _ => appoint(organizer, "ann@example.com").status())
    })

    expect statuses == [204, 204]
    expect appoint(ann, "organizer@example.com").status() == 204
  })
}
