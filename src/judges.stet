// Signing up to judge.
import error
import json { Json }
import server/db { Tx }
import server/http { MaybeStaff, SignedIn }
import server/verbs { Verbs }
import ./accounts
import ./model { Competition, Judge, Name, Qualifications, Rank }
import ./storage

const max_judges = 300

pub fn add_routes(edit router: http.Router<Text>) {
  router.change("PUT /competitions/:id/judges/me", put_judge)
  router.query("GET /competitions/:id/judges", list_judges)
}

// `entered` has no default, so that a judge can't forget to say.
pub data JudgeForm is Json {
  name: Name,
  rank: Rank,
  qualifications: Qualifications = "",
  entered: List<Name>,
}

fn put_judge(member: SignedIn<Text>, edit tx: Tx, id: Int, form: JudgeForm) {
  storage.update(edit tx, id, competition => register(edit competition, member.id, form))
}

// Adds a judge, or replaces what they said before.
pub fn register(edit competition: Competition, judge_id: Str, form: JudgeForm) {
  if not form.entered.all(category => competition.settings.has_category(category)) {
    fail error.bad_request("this competition has no such category", code: "unknown_category")
  }

  if competition.judges.size >= max_judges and not competition.judges.has(judge_id) {
    fail error.conflict("a competition takes {max_judges} judges at most", code: "full")
  }

  competition.judges[judge_id] = Judge {
    name: form.name,
    rank: form.rank,
    qualifications: form.qualifications,
    entered: json.AsText(
      competition.settings.categories.value.filter(category => form.entered.has(category))
    ),
  }
}

data JudgeView {
  id: Text,
  email: Text,
  name: Text,
  rank: Rank,
  qualifications: Text,
  entered: List<Name>,
}

data JudgeList is Json { items: List<JudgeView> }

// The organizer sees every judge, and a judge only themselves.
fn list_judges(user: MaybeStaff<Text>, edit tx: Tx, id: Int) -> JudgeList {
  competition = storage.load(edit tx, id)
  addresses = storage.addresses(edit tx, id)
  caller = accounts.caller(user)
  var items = List<JudgeView>()
  for judge_id, judge in competition.judges {
    if not caller.may_act_for(judge_id) { continue }
    items.push(JudgeView {
      id: judge_id,
      email: addresses[judge_id],
      name: judge.name,
      rank: judge.rank,
      qualifications: judge.qualifications,
      entered: judge.entered.value,
    })
  }

  JudgeList { items }
}
