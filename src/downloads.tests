import server/scenarios
import ./accounts { signed_up }
import ./competitions { new_cup }
import ./entries { post_beer }
import ./flights { JudgingDay, judging_day }
import ./main { with_server }
import ./scores { key_in }

with scenarios

// Returns each row with its cells between bars.
fn rows_of(text: Str) -> List<Text> {
  csv.rows(text.trim_prefix("\u{feff}"), ',').map(cells => cells.join("|"))
}

test "the flight sheets have each entry's panel, and no brewer" {
  with_server(() => {
    JudgingDay { cup, jo, kim, .. } = judging_day()
    expect key_in(cup, jo, 2, [(jo.id, 30), (kim.id, 33)]).status() == 200
    expect jo.client.delete("{cup.path}/entries/5").status() == 204
    expect jo.client.get("{cup.path}/flights.csv").status() == 403

    reply = cup.organizer.client.get("{cup.path}/flights.csv")
    expect reply.header("content-type") == "text/csv; charset=utf-8"
    expect rows_of(reply.body) == [
      "flight|entry|category|note|judge 1|score 1|judge 2|score 2",
      "1|1|Lager||A certified judge (certified)||A novice judge (novice)|",
      "1|2|Lager||A certified judge (certified)|30|A novice judge (novice)|33",
      "1|3|Lager||A certified judge (certified)||A novice judge (novice)|",
      "2|4|Stout|to be redrawn|A master judge (master)||A novice judge (novice)|",
      "2|5|Stout|withdrawn|A master judge (master)||A novice judge (novice)|",
    ]
  })
}

test "the results rank each category, and leave out what was withdrawn" {
  with_server(() => {
    JudgingDay { cup, jo, kim, .. } = judging_day()
    expect key_in(cup, jo, 2, [(jo.id, 0), (kim.id, 0)]).status() == 200
    expect key_in(cup, jo, 3, [(jo.id, 40), (kim.id, 41)]).status() == 200
    expect jo.client.delete("{cup.path}/entries/5").status() == 204
    expect jo.client.get("{cup.path}/results.csv").status() == 403
    expect rows_of(cup.organizer.client.get("{cup.path}/results.csv").body) == [
      "category|place|score|entry|beer|brewer|email|flight",
      "Lager|1|41|3|Old Faithful|The Brewer|ann@example.com|1",
      "Lager|2|0|2|Old Faithful|The Brewer|ann@example.com|1",
      "Lager|||1|Old Faithful|The Brewer|ann@example.com|1",
      "Stout|||4|Old Faithful|The Brewer|ann@example.com|2",
    ]
  })
}

expect [40, 40, 35].map(score => place(score, [40, 40, 35])) == [1, 1, 3]

test "a beer's name can't run as a formula, or break its row" {
  with_server(() => {
    cup = new_cup()
    _ = post_beer(cup, signed_up("ann"), "IPA", "=1+1 \"Hop\",\nSkip")
    rows = rows_of(cup.organizer.client.get("{cup.path}/results.csv").body)
    expect rows[1..] == ["IPA|||1|'=1+1 \"Hop\",\nSkip|The Brewer|ann@example.com|"]
    expect rows_of(cup.organizer.client.get("{cup.path}/flights.csv").body).size == 1
  })
}
