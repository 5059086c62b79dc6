// Scenes of a day that has sessions.
import json
import server/scenarios { Reply, anonymous }
import ./accounts { Person, signed_up }
import ./competitions { Cup, new_cup, small_settings }
import ./entries { enter }
import ./judges { JudgeForm, is_refused, judges_seen_by }
import ./main { with_server }
import ./model { Name, Rank, Settings }

with scenarios

// Pat has entered lagers 1 to 3 and stouts 4 to 6, and Ann, who is certified, has offered to judge.
fn two_sessions() -> (Cup, Volunteer) {
  cup = new_cup(Settings {
    ..small_settings(),
    categories: json.AsText(["Lager", "Stout"]),
    max_flight: 4,
    sessions: json.AsText(["AM", "PM"]),
  })

  pat = signed_up("pat")
  for category in ["Lager", "Lager", "Lager", "Stout", "Stout", "Stout"] {
    _ = enter(cup, pat, category)
  }

  (cup, join(cup, "Ann", :certified))
}

data Volunteer { name: Name, person: Person }

fn join(cup: Cup, name: Name, rank: Rank, away: [Name] = [], entered: [Name] = []) -> Volunteer {
  judge = Volunteer { name, person: signed_up(name.lower_ascii()) }
  expect offer(cup, judge, rank, away, entered).status() == 204
  judge
}

fn offer(cup: Cup, judge: Volunteer, rank: Rank, away: [Name] = [], entered: [Name] = []) -> Reply {
  form = JudgeForm { name: judge.name, rank, entered: copy entered, away: copy away }
  judge.person.client.put("{cup.path}/judges/me", json.encode(form))
}

fn patch(cup: Cup, change: Str) -> Reply { cup.organizer.client.patch(cup.path, change) }

test "sessions that make no sense are refused" {
  with_server(() => {
    (cup, ann) = two_sessions()
    names = List.filled_by<Text>(21, n => "S{n}")
    for change in [
      `{"sessions":["AM","PM","pm"]}`,
      `{"sessions":["AM","PM"," "]}`,
      json.object().put("sessions", names).finish(),
      `{"sessions_begun":3}`,
      `{"sessions_begun":-1}`,
      `{"sessions":["AM"],"sessions_begun":2}`,
    ] {
      expect patch(cup, change).status() == 400
    }

    expect is_refused(offer(cup, ann, :certified, ["Night"]), 400, "unknown_session")
    expect patch(cup, json.object().put("sessions", names[..20]).finish()).status() == 204
    for begun in [20, 1] {
      expect patch(cup, json.object().put("sessions_begun", begun).finish()).status() == 204
      expect anonymous().get(cup.path).int_at("sessions_begun") == begun
    }
  })
}

test "a judge's absences are listed in the sessions' order, and keep those sessions in use" {
  with_server(() => {
    (cup, ann) = two_sessions()
    expect offer(cup, ann, :certified, ["PM", "AM", "PM"]).status() == 204
    expect judges_seen_by(cup, ann.person).json_at("items.0.away") == `["AM","PM"]`
    expect is_refused(patch(cup, `{"sessions":["AM"]}`), 409, "in_use")
    expect patch(cup, `{"sessions":["PM","Night","AM"]}`).status() == 204
    expect judges_seen_by(cup, ann.person).json_at("items.0.away") == `["PM","AM"]`

    always_there = `{"name":"Ann","rank":"certified","entered":[]}`
    expect ann.person.client.put("{cup.path}/judges/me", always_there).status() == 204
    expect judges_seen_by(cup, ann.person).json_at("items.0.away") == "[]"
    expect patch(cup, `{"sessions":[]}`).status() == 204
  })
}
