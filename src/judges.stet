// Signing up to judge, withdrawing, and being barred.
import error
import json { Json }
import server/db { Tx }
import server/http { MaybeStaff, Staff }
import server/verbs { Verbs }
import ./accounts
import ./model { Bar, Caller, Competition, Judge, Name, Qualifications, Rank }
import ./rights
import ./rules
import ./storage

const max_judges = 300

pub fn add_routes(edit router: http.Router<Text>) {
  router.change("PUT /competitions/:id/judges/me", put_judge)
  router.query("GET /competitions/:id/judges", get_judges)
  router.change("DELETE /competitions/:id/judges/:judge", delete_judge)
  router.change("DELETE /competitions/:id/bars/:judge", delete_bar)
}

// `entered` has no default, so that a judge can't forget to say.
pub data JudgeForm is Json {
  name: Name,
  rank: Rank,
  qualifications: Qualifications = "",
  entered: List<Name>,
  away: List<Name> = [],
}

fn put_judge(user: MaybeStaff<Text>, edit tx: Tx, id: Int, form: JudgeForm) {
  _ = storage.update(edit tx, id, accounts.caller(user), (competition, caller) => {
    register(edit competition, caller.id, form)
  })
}

// Adds a judge, or replaces what they said before. One who had withdrawn is back, unless they're
// barred. The offer is stored whatever it means for their flights, so it can start or end a wait
// (`Competition.needs_rerun`) or a dispute (`Competition.is_disputed`).
pub fn register(edit competition: Competition, judge_id: Str, form: JudgeForm) {
  spec before = old competition
  claim if succeeds { rules.are_kept(before, competition) }
  claim if succeeds { rules.changes_only_judge(judge_id, before, competition) }
  claim identical(competition.bars, before.bars)

  // The offer is stored as it was sent. The rule on conflicts relies on its having every category.
  claim if succeeds {
    competition.judges.get(judge_id) is some(judge)
      and judge.name == form.name
      and judge.rank == form.rank
      and judge.qualifications == form.qualifications
      and not judge.is_withdrawn
      and every category in form.entered { judge.entered.value.has(category) }
      and every category in judge.entered.value { form.entered.has(category) }
      and every session in form.away { judge.away.value.has(session) }
      and every session in judge.away.value { form.away.has(session) }
  }

  // It's accepted if they aren't barred, there's room and the categories and sessions exist,
  // whatever it means for their flights. No rule can heed what a judge wasn't allowed to say.
  claim succeeds
    == (not before.bars.has(judge_id)
      and (before.judges.size < 300 or before.judges.has(judge_id))
      and every category in form.entered { before.settings.categories.value.has(category) }
      and every session in form.away { before.settings.sessions.value.has(session) })

  if competition.bars.has(judge_id) {
    fail error.forbidden("you're barred from judging this competition", code: "barred")
  }

  if not form.entered.all(category => competition.settings.has_category(category)) {
    fail error.bad_request("this competition has no such category", code: "unknown_category")
  }

  if not form.away.all(session => competition.settings.has_session(session)) {
    fail error.bad_request("this competition has no such session", code: "unknown_session")
  }

  if competition.judges.size >= max_judges and not competition.judges.has(judge_id) {
    fail error.conflict("a competition takes {max_judges} judges at most", code: "full")
  }

  competition.judges[judge_id] = Judge {
    name: form.name,
    rank: form.rank,
    qualifications: form.qualifications,
    entered: json.AsText(
      competition.settings.categories.value.filter(category => form.entered.has(category))
    ),
    away: json.AsText(competition.settings.in_time_order(form.away)),
  }
}

fn delete_judge(user: MaybeStaff<Text>, edit tx: Tx, id: Int, judge: Str) {
  _ = storage.update(edit tx, id, accounts.caller(user), (competition, caller) => {
    judge_id: Text = if judge == "me" { caller.id } else { judge }
    withdraw(edit competition, caller, judge_id)
  })
}

// An organizer who withdraws someone else also bars them.
pub fn withdraw(edit competition: Competition, caller: Caller, judge_id: Str) {
  spec before = old competition
  claim if succeeds { rules.are_kept(before, competition) }
  claim if succeeds { rules.changes_only_judge(judge_id, before, competition) }

  // The offer is gone, or is only marked.
  claim if succeeds and competition.judges.get(judge_id) is some(judge) {
    judge == Judge { ..before.judges[judge_id], is_withdrawn: true }
  }

  claim if succeeds {
    competition.bars.has(judge_id) == (before.bars.has(judge_id) or judge_id != caller.id)
  }

  claim succeeds == (before.judges.has(judge_id) and rights.acts_for(caller, judge_id))

  if not (competition.judges.has(judge_id) and caller.may_act_for(judge_id)) {
    fail error.not_found()
  }

  if judge_id != caller.id { competition.bars[judge_id] = Bar {} }
  if competition.is_seated(judge_id) {
    competition.judges[judge_id].is_withdrawn = true
  } else {
    _ = competition.judges.swap_remove(judge_id)
  }
}

fn delete_bar(staff: Staff<Text>, edit tx: Tx, id: Int, judge: Str) {
  storage.update_as_organizer(edit tx, id, staff, (competition, _) => {
    lift_bar(edit competition, judge)
  })
}

// This restores nothing, so the judge has to offer again.
pub fn lift_bar(edit competition: Competition, judge_id: Str) {
  spec before = old competition
  claim if succeeds { rules.are_kept(before, competition) }
  claim if succeeds { rules.changes_only_judge(judge_id, before, competition) }
  claim identical(competition.judges, before.judges)
  claim not competition.bars.has(judge_id)
  claim succeeds == before.bars.has(judge_id)

  _ = error.found(competition.bars.swap_remove(judge_id))
}

pub data JudgeView {
  id: Text,
  email: Text,
  name: Text,
  rank: Rank,
  qualifications: Text,
  entered: List<Name>,
  away: List<Name>,
  is_withdrawn: Bool,
}

pub data BarView { id: Text, email: Text }
pub data JudgeList is Json { items: List<JudgeView>, barred: List<BarView> }

fn get_judges(user: MaybeStaff<Text>, edit tx: Tx, id: Int) -> JudgeList {
  competition = storage.load(edit tx, id)
  seen_by(accounts.caller(user), competition, storage.addresses(edit tx, id))
}

// The organizer sees every judge and everyone who's barred, and a member only themselves.
pub fn seen_by(caller: Caller, competition: Competition, addresses: Map<Text, Text>) -> JudgeList {
  var items = List<JudgeView>()
  for judge_id, judge in competition.judges {
    if not caller.may_act_for(judge_id) { continue }
    items.push(JudgeView {
      id: judge_id,
      email: addresses[judge_id],
      name: judge.name,
      rank: judge.rank,
      qualifications: judge.qualifications,
      entered: judge.entered.value,
      away: competition.settings.in_time_order(judge.away.value),  // The order may have changed.
      is_withdrawn: judge.is_withdrawn,
    })
  }

  barred_ids = competition.bars.keys().filter(id => caller.may_act_for(id)).sorted()
  JudgeList { items, barred: barred_ids.map(id => BarView { id, email: addresses[id] }) }
}
