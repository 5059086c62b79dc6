import json
import server/scenarios { anonymous }
import server/two_worlds
import ./model { Points }
import ./testing/client {
  draw_flights, enter, key_in, new_cup, new_judge, patch, post_beer, seat_panel, signed_up, unbar,
  with_server, withdraw_entry,
}

with scenarios

// The proofs stop at the handlers. This compares every byte that the real server sends the judges.
test "a judge can't tell whether a beer is Ann's or Bo's" {
  set_time_limit(5m)
  two_worlds.run(with_server, worlds => {
    (cup, ann, bo) = (new_cup(), signed_up("Ann"), signed_up("Bo"))
    jo = new_judge(cup, "Jo", :certified)
    kim = new_judge(cup, "Kim", :novice)
    lee = new_judge(cup, "Lee", :master, entered: ["Lager"])

    // In one world Ann has every lager and Bo has no beer, which a count or an order could show.
    _ = enter(cup, ann, "Lager")
    bos = json.object().put("brewer", "Bo").put("beer", "Amber").put("category", "Lager").finish()
    secret = worlds
      .secretly_either(
        owner: cup.organizer.client,
        outsiders: [jo.client, lee.client, anonymous()],
        () => post_beer(cup, ann, "Lager", "Zwickel"),
        () => bo.client.post("{cup.path}/entries", bos),
      )
      .int_at("id")

    for (entrant, category) in [(ann, "Lager"), (ann, "Stout"), (jo, "Stout")] {
      _ = enter(cup, entrant, category)
    }

    expect draw_flights(cup).status() == 204

    // These need several inputs that agree, so the library wouldn't come on them.
    agreed: List<(Text, Points)> = [(jo.id, 30), (kim.id, 33)]
    expect key_in(cup, lee, secret, agreed).text_at("code") == "not_on_panel"
    expect key_in(cup, jo, secret, [(jo.id, 30)]).text_at("code") == "wrong_panel"
    expect key_in(cup, jo, secret, [(jo.id, 30), (kim.id, 40)]).text_at("code") == "spread_too_wide"
    expect key_in(cup, jo, secret, agreed).status() == 200
    expect key_in(cup, jo, secret, [(jo.id, 31), (kim.id, 33)]).text_at("code") == "already_scored"
    expect withdraw_entry(cup, jo, secret).status() == 404
    for judge in [jo, lee] {
      expect patch(cup, `{"max_spread":9}`, by: judge).status() == 403
      expect seat_panel(cup, 1, [jo, lee], by: judge).status() == 403
      expect unbar(cup, judge, kim).status() == 403
    }

    expect anonymous().patch(cup.path, `{"max_spread":9}`).status() == 401
    expect anonymous().put("{cup.path}/flights/1/panel", `{"judges":[]}`).status() == 401
    expect anonymous().delete("{cup.path}/bars/{kim.id}").status() == 401
  })
}
