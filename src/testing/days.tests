// Competitions that scenes start from, set up through the server.
import json
import server/scenarios { Reply }
import ../flights { FlightView }
import ../model { Points, Sessions, Settings }
import ./client {
  Cup, Person, draw_flights, enter, flights_seen_by, key_in, new_cup, new_judge, signed_up,
}
import ./samples { small_settings }

pub data JudgingDay { cup: Cup, ann: Person, jo: Person, kim: Person, lee: Person }

// Jo and Kim judge lagers 1, 2 and 3 at flight 1, and Lee and Kim stouts 4 and 5 at flight 2. The
// last is Jo's, who didn't list it, and the rest are Ann's.
pub fn judging_day() -> JudgingDay {
  (cup, ann) = (new_cup(), signed_up("Ann"))
  jo = new_judge(cup, "Jo", :certified)
  kim = new_judge(cup, "Kim", :novice)
  lee = new_judge(cup, "Lee", :master, entered: ["Lager"])
  for category in ["Lager", "Lager", "Lager", "Stout"] { _ = enter(cup, ann, category) }
  _ = enter(cup, jo, "Stout")
  expect draw_flights(cup).status() == 204
  JudgingDay { cup, ann, jo, kim, lee }
}

pub const am_and_pm: Sessions = ["AM", "PM"]

// Lager and Stout, with flights of 2 to 4 and panels of 2.
pub fn two_category_cup(take sessions: Sessions) -> Cup {
  new_cup(Settings {
    ..small_settings(),
    categories: json.AsText(["Lager", "Stout"]),
    max_flight: 4,
    sessions: json.AsText(sessions),
  })
}

pub data StoutTable { cup: Cup, pat: Person, ann: Person, bob: Person }

// Ann, who is certified, and Bob, a novice, have been drawn to judge Pat's stouts, which are
// numbered from 1. Up to four of them make flight 1, in the first session if there are any.
pub fn stout_table(
  take sessions: Sessions = [],
  stouts: Int = 3,
  organizer_enters: Bool = false,
) -> StoutTable {
  (cup, pat) = (two_category_cup(sessions), signed_up("Pat"))
  for _ in 0..stouts { _ = enter(cup, pat, "Stout") }
  if organizer_enters { _ = enter(cup, cup.organizer, "Stout") }
  (ann, bob) = (new_judge(cup, "Ann", :certified), new_judge(cup, "Bob", :novice))
  expect draw_flights(cup).status() == 204
  StoutTable { cup, pat, ann, bob }
}

pub fn StoutTable.score(self, typist: Person, entry_id: Int, anns: Points, bobs: Points) -> Reply {
  key_in(@cup, typist, entry_id, [(@ann.id, anns), (@bob.id, bobs)])
}

pub fn StoutTable.flight(self) -> FlightView { flights_seen_by(@cup, @cup.organizer)[0] }

// Di, who is certified, and Ed, a novice, offer to judge anything at any time.
pub fn spare_judges(cup: Cup) -> (Person, Person) {
  (new_judge(cup, "Di", :certified), new_judge(cup, "Ed", :novice))
}

// Pat has entered lagers 1 to 3 and stouts 4 to 6, and Ann, who is certified, has offered to judge.
// The sessions are AM and PM, and nothing has been drawn.
pub fn lagers_and_stouts() -> (Cup, Person) {
  (cup, pat) = (two_category_cup(am_and_pm), signed_up("Pat"))
  for category in ["Lager", "Lager", "Lager", "Stout", "Stout", "Stout"] {
    _ = enter(cup, pat, category)
  }

  (cup, new_judge(cup, "Ann", :certified))
}

pub data DrawnDay { cup: Cup, ann: Person, bob: Person, cy: Person }

pub const first_draw: List<Text> = ["1 PM [1, 2, 3] Ann Cy", "2 AM [4, 5, 6] Ann Bob"]

// Bob is away from PM, and Cy is away from AM and lists Stout, so there's only one way to draw it.
pub fn drawn_day() -> DrawnDay {
  (cup, ann) = lagers_and_stouts()
  bob = new_judge(cup, "Bob", :novice, away: ["PM"])
  cy = new_judge(cup, "Cy", :novice, entered: ["Stout"], away: ["AM"])
  expect draw_flights(cup).status() == 204
  DrawnDay { cup, ann, bob, cy }
}
