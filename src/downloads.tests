import json
import server/scenarios
import ./model { Bar, Name, Points }
import ./testing/client {
  column, download, key_in, new_cup, notes_in, offer, post_beer, rows_of, signed_up, unbar,
  with_server, withdraw_entry, withdraw_judge,
}
import ./testing/days { JudgingDay, StoutTable, am_and_pm, judging_day, stout_table }
import ./testing/samples { small_settings, two_flights }

with scenarios

test "the flight sheets have each entry's panel, and no brewer" {
  with_server(() => {
    JudgingDay { cup, jo, kim, .. } = judging_day()
    expect key_in(cup, jo, 2, [(jo.id, 30), (kim.id, 33)]).status() == 200
    expect withdraw_entry(cup, jo, 5).status() == 204
    expect jo.client.get("{cup.path}/flights.csv").status() == 403

    reply = cup.organizer.client.get("{cup.path}/flights.csv")
    expect reply.header("content-type") == "text/csv; charset=utf-8"
    expect rows_of(reply.body) == [
      "flight|entry|category|note|judge 1|score 1|judge 2|score 2",
      "1|1|Lager||Jo (certified)||Kim (novice)|",
      "1|2|Lager||Jo (certified)|30|Kim (novice)|33",
      "1|3|Lager||Jo (certified)||Kim (novice)|",
      "2|4|Stout|to be redrawn|Lee (master)||Kim (novice)|",
      "2|5|Stout|withdrawn|Lee (master)||Kim (novice)|",
    ]
  })
}

test "the results rank each category, and leave out what was withdrawn" {
  with_server(() => {
    JudgingDay { cup, jo, kim, .. } = judging_day()
    expect key_in(cup, jo, 2, [(jo.id, 0), (kim.id, 0)]).status() == 200
    expect key_in(cup, jo, 3, [(jo.id, 40), (kim.id, 41)]).status() == 200
    expect withdraw_entry(cup, jo, 5).status() == 204
    expect jo.client.get("{cup.path}/results.csv").status() == 403
    expect download(cup, "results") == [
      "category|place|score|entry|beer|brewer|email|flight|note",
      "Lager|1|41|3|Old Faithful|The Brewer|ann@example.com|1|",
      "Lager|2|0|2|Old Faithful|The Brewer|ann@example.com|1|",
      "Lager|||1|Old Faithful|The Brewer|ann@example.com|1|",
      "Stout|||4|Old Faithful|The Brewer|ann@example.com|2|",
    ]
  })
}

test "both downloads say that a flight is disputed, and its entries keep their places" {
  with_server(() => {
    StoutTable { cup, ann, bob, .. } = stout_table()
    expect key_in(cup, ann, 1, [(ann.id, 38), (bob.id, 36)]).status() == 200
    expect offer(cup, bob, :novice, entered: ["Stout"]).status() == 204
    expect download(cup, "flights")[1..] == [
      "1|1|Stout|disputed|Ann (certified)|38|Bob (novice)|36",
      "1|2|Stout|disputed|Ann (certified)||Bob (novice)|",
      "1|3|Stout|disputed|Ann (certified)||Bob (novice)|",
    ]

    expect download(cup, "results")[1..] == [
      "Stout|1|37|1|Old Faithful|The Brewer|pat@example.com|1|disputed",
      "Stout|||2|Old Faithful|The Brewer|pat@example.com|1|disputed",
      "Stout|||3|Old Faithful|The Brewer|pat@example.com|1|disputed",
    ]
  })
}

test "both downloads mark the scores of a barred judge's panel, until the bar is lifted" {
  with_server(() => {
    day = stout_table(am_and_pm)
    StoutTable { cup, ann, bob, .. } = day
    expect day.score(bob, 1, 0, 0).status() == 200
    expect withdraw_judge(cup, cup.organizer, bob).status() == 204
    expect day.score(ann, 2, 40, 40).status() == 200
    expect download(cup, "results")[1..] == [
      "Stout|1|40|2|Old Faithful|The Brewer|pat@example.com|1|barred judge",
      "Stout|2|0|1|Old Faithful|The Brewer|pat@example.com|1|barred judge",
      "Stout|||3|Old Faithful|The Brewer|pat@example.com|1|",
    ]

    expect notes_in(cup, "flights") == ["barred judge", "barred judge", ""]
    expect unbar(cup, cup.organizer, bob).status() == 204
    expect notes_in(cup, "results") == ["", "", ""] and notes_in(cup, "flights") == ["", "", ""]
  })
}

test "a dispute outranks a barred judge in both downloads" {
  with_server(() => {
    day = stout_table(am_and_pm)
    StoutTable { cup, ann, bob, .. } = day
    expect day.score(bob, 1, 0, 0).status() == 200
    expect withdraw_judge(cup, cup.organizer, bob).status() == 204
    expect offer(cup, ann, :certified, entered: ["Stout"]).status() == 204
    expect notes_in(cup, "results") == ["disputed", "disputed", "disputed"]
    expect notes_in(cup, "flights") == ["disputed", "disputed", "disputed"]
  })
}

expect [40, 40, 35].map(score => place(score, [40, 40, 35])) == [1, 1, 3]

test "a beer's name can't run as a formula, or break its row" {
  with_server(() => {
    cup = new_cup()
    _ = post_beer(cup, signed_up("Ann"), "IPA", "=1+1 \"Hop\",\nSkip")
    rows = download(cup, "results")
    expect rows[1..] == ["IPA|||1|'=1+1 \"Hop\",\nSkip|The Brewer|ann@example.com||"]
    expect download(cup, "flights").size == 1
  })
}

// Few categories and scores, so that ties are common.
type Mark = Int where 0 <= it <= 3
data Beer { is_stout: Bool, mark: Mark?, is_withdrawn: Bool }

test "the results have each beer once, as its own, and placed within its category" (
  beers: List<Beer>,
) {
  var competition = Competition { settings: small_settings() }, addresses = Map<Text, Text>()
  for id, beer in beers {
    points: List<Points> = if beer.mark is some(mark) { [mark] } else { [] }
    addresses["member {id}"] = "{id}@example.com"
    competition.entries[id] = Entry {
      member_id: "member {id}",
      brewer: Name("Brewer {id}"),
      beer: Name("Beer {id}"),
      category: if beer.is_stout { "Stout" } else { "Lager" },
      scores: json.AsText(points),
      is_withdrawn: beer.is_withdrawn,
    }
  }

  var expected = List<Text>()
  for (category, is_stout) in [("Lager", false), ("Stout", true)] {
    var listed = 0
    for mark in [some(3), some(2), some(1), some(0), none] {
      cells: Text = if mark is some(score) { "{listed + 1}|{score}" } else { "|" }
      for id, beer in beers {
        if beer.is_withdrawn or beer.is_stout != is_stout or beer.mark != mark { continue }
        expected.push("{category}|{cells}|{id}|Beer {id}|Brewer {id}|{id}@example.com||")
        listed += 1
      }
    }
  }

  var sheet = results(competition, addresses)
  expect rows_of(sheet.take_text())[1..] == expected
}

type Standing = judging | withdrawn | barred
data Panelist { standing: Standing, has_conflict: Bool }

test "each row of both downloads has the gravest note that's true of it" (
  jo: Panelist,
  kim: Panelist,
  lee: Panelist,
  is_scored: [Bool; 5],
) {
  var competition = two_flights()
  competition.bars["someone with no seat"] = Bar {}
  for (id, panelist) in [("jo", jo), ("kim", kim), ("lee", lee)] {
    competition.judges[id].is_withdrawn = panelist.standing != :judging
    if panelist.standing == :barred { competition.bars[id] = Bar {} }
    if panelist.has_conflict {
      competition.judges[id].entered = json.AsText(["Lager", "Stout"])
    }
  }

  var in_results = Map<Text, Text>(), in_sheets = Map<Text, Text>()
  for (panel, ids) in [([jo, kim], [1, 2, 3][..]), ([lee, kim], [4, 5][..])] {
    is_judged = ids.any(id => is_scored[id - 1])
    has_conflict = panel.any(judge => judge.has_conflict)
    is_held_up = not is_judged and (has_conflict or panel.any(judge => judge.standing != :judging))
    for id in ids {
      if is_scored[id - 1] { competition.entries[id].scores = json.AsText([30, 31]) }
      expected = if is_judged and has_conflict {
        "disputed"
      } else if is_scored[id - 1] and panel.any(judge => judge.standing == :barred) {
        "barred judge"
      } else {
        ""
      }

      in_results["{id}"] = expected
      in_sheets["{id}"] = if is_held_up { "to be redrawn" } else { expected }
    }
  }

  addresses = Map.of(competition.entries.values(), entry => (entry.member_id, entry.member_id))
  expect notes_by_entry(results(competition, addresses)) == in_results
  expect notes_by_entry(flight_sheets(competition)) == in_sheets
}

fn notes_by_entry(take sheet: csv.Writer) -> Map<Text, Text> {
  rows = rows_of(sheet.take_text())
  (ids, notes) = (column(rows, "entry"), column(rows, "note"))
  Map.of_pairs(List.filled_by(ids.size, at => (ids[at], notes[at])))
}
