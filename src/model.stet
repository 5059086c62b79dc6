// What a competition is made of. The sizes here are generous limits on what one may store.
import json { Json }
import maps
import sql { Row }
import unicode
import ./rules

pub type Name = Text
  where not it.is_blank() and it.char_count() <= 100, "must have 1 to 100 characters"

// The styles that may be entered.
pub type Categories = List<Name>
  where 1 <= it.size <= 200 and are_distinct(it), "must have 1 to 200 different names"

// The parts of the day, in order of time.
pub type Sessions = List<Name>
  where it.size <= 20 and are_distinct(it), "must have up to 20 different names"

// If "IPA" and "ipa" were two categories, a judge could enter one and score the other.
fn are_distinct(names: [Name]) -> Bool {
  Set.of(names.map(name => unicode.name_key(name))).size == names.size
}

pub type FlightSize = Int where 1 <= it <= 100
pub type PanelSize = Int where 1 <= it <= 10
pub type Points = Int where 0 <= it <= 100

pub data Settings {
  name: Name,
  categories: json.AsText<Categories>,
  min_flight: FlightSize,
  max_flight: FlightSize,
  panel_size: PanelSize,
  max_spread: Points,  // The most by which a panel's scores for one entry may differ.
  sessions: json.AsText<Sessions> = json.AsText([]),
  sessions_begun: Int = 0,  // That many have begun, from the first. The others are open.
}
  where min_flight <= max_flight, "min_flight can't be more than max_flight",
    0 <= sessions_begun <= sessions.value.size,
    "sessions_begun must be from 0 to the number of sessions"

pub Settings is Json, Row

pub fn Settings.has_category(self, name: Name) -> Bool { @categories.value.has(name) }
pub fn Settings.has_session(self, name: Name) -> Bool { @sessions.value.has(name) }

pub fn Settings.open_sessions(self) -> [Name] { @sessions.value[@sessions_begun..] }

pub fn Settings.has_begun(self, session: Name?) -> Bool {
  claim result == rules.has_begun(self, session)

  session is some(name) and @sessions.value[..@sessions_begun].has(name)
}

// Whether `next` neither begins nor reopens a session that's in both lists.
pub fn Settings.keeps_begun_sessions(self, next: Settings) -> Bool {
  claim result == rules.keeps_begun_sessions(self, next)

  @sessions.value.all(session => {
    not next.has_session(session) or next.has_begun(session) == @has_begun(session)
  })
}

// Returns these sessions in order of time, once each.
pub fn Settings.in_time_order(self, sessions: [Name]) -> List<Name> {
  @sessions.value.filter(session => sessions.has(session))
}

pub data Entry is Row {
  member_id: Text,
  brewer: Name,  // As it's to be printed in the results, so it may name several people.
  beer: Name,
  category: Name,
  flight: Int? = none,
  scores: json.AsText<List<Points>> = json.AsText([]),  // One for each of the panel, in its order.
  is_withdrawn: Bool = false,  // It has left, but its flight couldn't spare it, and so is short.
}

pub fn Entry.is_scored(self) -> Bool { not @scores.value.is_empty() }

// The recorded score, which is the mean of the panel's. A half rounds up.
pub fn Entry.score(self) -> Int? {
  spec points = @scores.value
  claim (result is none) == points.is_empty()
  claim if result is some(mean) {
    -points.size < 2 * (mean * points.size - points.sum()) <= points.size
  }

  // Nobody gets more than their kindest judge gave, or less than their harshest.
  claim if result is some(mean) {
    points.any(high => mean <= high) and points.any(low => low <= mean)
  }

  judges = @scores.value.size
  if judges == 0 { return none }
  (2 * @scores.value.sum(given => Int(given)) + judges) / (2 * judges)
}

// The ladder of the Beer Judge Certification Program.
pub table Rank | is_ranked: Bool {
  novice       | false
  apprentice   | false
  recognized   | true
  certified    | true
  national     | true
  master       | true
  grand_master | true
}

pub Rank is Json, Row

pub type Qualifications = Text where it.char_count() <= 1_000

pub data Judge is Row {
  name: Name,
  rank: Rank,
  qualifications: Qualifications,
  entered: json.AsText<List<Name>>,                 // The categories that they say they entered.
  away: json.AsText<List<Name>> = json.AsText([]),  // The sessions that they can't attend.
  is_withdrawn: Bool = false,                       // They have left, but are still on a panel.
}

pub fn Judge.is_away(self, session: Str) -> Bool { @away.value.any(missed => missed == session) }

// Whether they haven't withdrawn, and aren't away from the session, if there is one.
pub fn Judge.can_attend(self, session: Str?) -> Bool {
  not @is_withdrawn and not (session is some(name) and @is_away(name))
}

// The panel is its judges' ids. It has a session if the competition has any.
pub data Flight is Row { panel: json.AsText<List<Text>>, session: Name? = none }

// Keeps a member from judging. It's apart from their offer, which a rerun may drop.
pub data Bar is Row {}

pub data Competition {
  settings: Settings,
  judges: Map<Text, Judge> = Map(),   // By their member's id.
  bars: Map<Text, Bar> = Map(),       // By their member's id.
  flights: Map<Int, Flight> = Map(),  // By their table's number.
  entries: Map<Int, Entry> = Map(),   // By the number on the bottle.
}

// Entries are closed while there are flights.
pub fn Competition.is_grouped(self) -> Bool { not @flights.is_empty() }

pub fn Competition.flight_size(self, number: Int) -> i128 {
  maps.count(@entries, entry => entry.flight == some(number))
}

// Whether a flight would still be large enough with one entry fewer.
pub fn Competition.can_spare_entry(self, number: Int) -> Bool {
  @flight_size(number) > @settings.min_flight
}

// A flight counts as judged from its first scores on.
pub fn Competition.is_judged(self, number: Int) -> Bool {
  @entries.any((_, entry) => entry.flight == some(number) and entry.is_scored())
}

// Whether a flight's panel has a ranked judge, and nobody who listed one of its categories.
pub fn Competition.panel_qualifies(self, number: Int) -> Bool {
  claim result == rules.panel_qualifies(self, number)

  panel = @flights[number].panel.value
  panel.any(id => @judges.get(id) is some(judge) and judge.rank.is_ranked)
    and every _, entry in @entries {
      entry.flight != some(number) or panel.all(id => {
        not (@judges.get(id) is some(judge) and judge.entered.value.has(entry.category))
      })
    }
}

// Whether one of a flight's panel is away from its session.
pub fn Competition.has_absent_judge(self, flight: Flight) -> Bool {
  claim result == rules.has_absent_judge(self, flight)

  flight.session is some(session)
    and flight.panel.value.any(id => @judges.get(id) is some(judge) and judge.is_away(session))
}

// A judge's new offer has disqualified the panel of a flight that has scores, so it takes no more.
pub fn Competition.is_disputed(self, number: Int) -> Bool {
  claim result == rules.is_disputed(self, number)

  @is_judged(number) and not @panel_qualifies(number)
}

// Whether a flight is waiting, which it does for three reasons. Redrawing it ends any of them, and
// each can end in other ways too:
// - It's short of entries, until the minimum is low enough for it to spare those that are
//   withdrawn.
// - It has no scores and has lost a judge, until it gets a new panel, the judge offers to attend
//   again, or an organizer keys in its scores from paper.
// - It has no scores and its panel doesn't qualify, until it gets a new one or an offer is
//   corrected.
pub fn Competition.needs_rerun(self, number: Int) -> Bool {
  claim result == rules.needs_rerun(self, number)

  @is_short(number)
    or (not @is_judged(number) and (@has_lost_judge(number) or not @panel_qualifies(number)))
}

fn Competition.is_short(self, number: Int) -> Bool {
  @entries.any((_, entry) => entry.flight == some(number) and entry.is_withdrawn)
}

fn Competition.has_lost_judge(self, number: Int) -> Bool {
  flight = @flights[number]
  flight.panel.value.any(id => not @judges[id].can_attend(flight.session))
}

// A flight that's waiting or disputed takes no scores, except that an organizer needn't wait for a
// lost judge. Unless the session is still open, that judge may have left their scores on paper.
pub fn Competition.takes_scores(self, number: Int, caller: Caller) -> Bool {
  claim result == rules.takes_scores(self, number, caller)

  session = @flights[number].session
  may_use_paper = caller.is_organizer and (session is none or @settings.has_begun(session))
  not @is_short(number)
    and @panel_qualifies(number)
    and (may_use_paper or not @has_lost_judge(number) or @is_judged(number))
}

// A table of a session that has begun may be tasting, long before it keys anything in.
pub fn Competition.is_under_way(self, number: Int) -> Bool {
  claim result == rules.is_under_way(self, number)

  @settings.has_begun(@flights[number].session) and not @needs_rerun(number)
}

pub fn Competition.is_seated(self, judge_id: Str) -> Bool {
  @flights.any((_, flight) => flight.panel.value.has(judge_id))
}

// A judge who has withdrawn is kept only while they have a seat.
pub fn Competition.release_withdrawn_judges(edit self) {
  spec before = old self
  claim every id, judge in @judges { before.judges.get(id) == some(judge) }
  claim every id, judge in before.judges {
    @judges.has(id) == (not judge.is_withdrawn or rules.is_seated(before, id))
  }

  @judges = @judges.filter((id, judge) => not judge.is_withdrawn or @is_seated(id))
}

// Returns the number of the flight that each judge sits at in each session, by their id and its
// name.
pub fn Competition.seats(self) -> Map<(Text, Name), Int> {
  claim every _, flight in @flights {
    if flight.session is some(session) {
      every id in flight.panel.value { result.has((id, session)) }
    }
  }

  claim every (id, session), number in result {
    @flights.get(number) is some(flight)
      and flight.session == some(session)
      and flight.panel.value.has(id)
  }

  var seats = Map<(Text, Name), Int>()
  for number, flight in @flights {
    session = flight.session else continue
    for id in flight.panel.value { seats[(id, session)] = number }
  }

  seats
}

// Returns the categories that a member listed as a judge, and those that they have an entry in.
pub fn Competition.entered_by(self, member_id: Str) -> Set<Text> {
  claim every category: Text {
    result.has(category) == rules.has_entered(self, member_id, category)
  }

  var categories = Set<Text>()
  if @judges.get(member_id) is some(judge) {
    for category in judge.entered.value { categories.add(category) }
  }

  for _, entry in @entries {
    if entry.member_id == member_id { categories.add(entry.category) }
  }

  categories
}

pub data Caller { id: Text, is_organizer: Bool }

pub fn Caller.may_act_for(self, member_id: Str) -> Bool { @is_organizer or @id == member_id }

// The reply to a request that adds a competition or an entry.
pub data Added is Json { id: Int }
