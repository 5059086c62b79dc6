// What must hold of every competition that's saved.
import error
import ./model { Competition, Entry }

// Every change to a competition goes through here, so these claims are proved of each route.
pub fn keep(edit competition: Competition, change: pure fn(edit Competition) fails error.Error) {
  claim if succeeds and hold(old competition) { hold(competition) }
  claim if succeeds and hold(old competition) { keeps_judged_flights(old competition, competition) }

  change(edit competition)
}

pub fn hold(competition: Competition) -> Bool {
  categories_exist(competition)
    and entries_are_placed(competition)
    and sizes_fit(competition)
    and panels_are_sound(competition)
    and no_judge_has_listed_their_category(competition)
    and no_judge_has_entered_their_category(competition)
    and scores_agree(competition)
    and no_short_flight_is_judged(competition)
}

// A flight that had been judged has the same panel and the same entries.
pub fn keeps_judged_flights(before: Competition, after: Competition) -> Bool {
  every number, flight in before.flights {
    not before.is_judged(number)
      or (after.flights.get(number) == some(flight)
        and stay_in(number, before, after)
        and stay_in(number, after, before))
  }
}

fn stay_in(number: Int, from: Competition, to: Competition) -> Bool {
  every id, entry in from.entries {
    entry.flight != some(number)
      or (to.entries.get(id) is some(same) and same.flight == some(number))
  }
}

fn categories_exist(competition: Competition) -> Bool {
  settings = competition.settings
  every _, entry in competition.entries { settings.has_category(entry.category) }
    and every _, judge in competition.judges {
      judge.entered.value.all(category => settings.has_category(category))
    }
}

// An entry has one field for its flight, so it can't be in two.
fn entries_are_placed(competition: Competition) -> Bool {
  every _, entry in competition.entries {
    match entry.flight {
      some(number) => competition.flights.has(number)
      none => competition.flights.is_empty()
    }
  }
}

fn sizes_fit(competition: Competition) -> Bool {
  settings = competition.settings
  every number, _ in competition.flights {
    settings.min_flight <= competition.flight_size(number) <= settings.max_flight
  }
}

// A panel is different people who have signed up to judge, and one of them is ranked.
fn panels_are_sound(competition: Competition) -> Bool {
  every _, flight in competition.flights {
    panel = flight.panel.value
    panel.all(id => competition.judges.has(id) and panel.count(other => other == id) == 1)
      and panel.any(id => competition.judges.get(id) is some(judge) and judge.rank.is_ranked)
  }
}

fn no_judge_has_listed_their_category(competition: Competition) -> Bool {
  every _, entry in competition.entries {
    panel_of(competition, entry).all(id => {
      not (competition.judges.get(id) is some(judge) and judge.entered.value.has(entry.category))
    })
  }
}

fn no_judge_has_entered_their_category(competition: Competition) -> Bool {
  var entered = Set<(Text, Text)>()
  for _, entry in competition.entries { entered.put((entry.member_id, entry.category)) }
  every _, entry in competition.entries {
    panel_of(competition, entry).all(id => not entered.has((id, entry.category)))
  }
}

// An entry has no scores, or one from each of its panel, and those are within the spread.
fn scores_agree(competition: Competition) -> Bool {
  every _, entry in competition.entries {
    points = entry.scores.value
    (points.is_empty() or points.size == panel_of(competition, entry).size)
      and points.all(high => points.all(low => high - low <= competition.settings.max_spread))
  }
}

// A withdrawn entry counts toward its flight's size, so that flight mustn't be judged as it is.
fn no_short_flight_is_judged(competition: Competition) -> Bool {
  every _, entry in competition.entries {
    not (entry.is_withdrawn and entry.flight is some(number) and competition.is_judged(number))
  }
}

fn panel_of(competition: Competition, entry: Entry) -> [Text] {
  if entry.flight is some(number) and competition.flights.get(number) is some(flight) {
    return flight.panel.value
  }

  []
}
