// Plain values that tests start from, which need no server.
import bitset { BitSet }
import json
import random
import ../model { Caller, Competition, Entry, Flight, Judge, Name, Points, Rank, Settings }
import ../draw/panels { Roster }
import ../scores { JudgeScore, ScoreSheet }
import ../draw/seating { Day }

pub fn small_settings() -> Settings {
  Settings {
    name: "Spring Cup",
    categories: json.AsText(["Lager", "IPA", "Stout", "Sour"]),
    min_flight: 2,
    max_flight: 3,
    panel_size: 2,
    max_spread: 7,
  }
}

pub fn organizer_caller() -> Caller { Caller { id: "organizer", is_organizer: true } }

fn judge(rank: Rank, take entered: List<Name> = []) -> Judge {
  Judge { name: "Jo", rank, qualifications: "", entered: json.AsText(entered) }
}

pub fn entry(member_id: Str, category: Name, flight: Int? = none) -> Entry {
  Entry { member_id, brewer: "The Brewer", beer: "Old Faithful", category, flight }
}

pub fn flight(take panel: List<Text>) -> Flight { Flight { panel: json.AsText(panel) } }

// Jo and Kim judge three lagers at flight 1, and Lee and Kim judge two stouts at flight 2.
pub fn two_flights() -> Competition {
  Competition {
    settings: small_settings(),
    judges: Map.of_pairs([
      ("jo", judge(:certified)),
      ("kim", judge(:novice)),
      ("lee", judge(:master, ["Lager"])),
    ]),
    flights: Map.of_pairs([(1, flight(["jo", "kim"])), (2, flight(["lee", "kim"]))]),
    entries: Map.of_pairs([
      (1, entry("ann", "Lager", 1)),
      (2, entry("bo", "Lager", 1)),
      (3, entry("bo", "Lager", 1)),
      (4, entry("ann", "Stout", 2)),
      (5, entry("jo", "Stout", 2)),
    ]),
  }
}

pub fn sheet_of(scores: [(Text, Points)]) -> ScoreSheet {
  ScoreSheet { scores: scores.map(((judge, points)) => JudgeScore { judge, points }) }
}

// The rest is for the draw, where a judge is a number.

pub fn everyone(judges: Size) -> BitSet { BitSet.new().complement(judges) }

// A mask has a bit for each judge.
pub fn judges_in(mask: Int) -> BitSet { BitSet.of_words([u64(mask)]) }

// About three quarters of six judges.
pub fn most_judges(edit rng: random.Rng) -> BitSet { judges_in(rng.below(64) | rng.below(64)) }

// There are six judges, and about half of them are ranked.
pub fn small_day(edit rng: random.Rng) -> Day {
  Day {
    roster: Roster { ranked: judges_in(rng.below(64) | 1), panel_size: rng.between(1, 3) },
    present: List.filled_by(rng.between(1, 3), _ => most_judges(edit rng)),
    workload: List.filled_by(6, _ => rng.below(4) / 2),
  }
}
