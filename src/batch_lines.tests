import ./helpers { put }

test "a line lists a show or withdraws one" {
  expect parse_line(`{"id":"a","title":"Alf","score":-3}`) == :change(put("a", "Alf", -3))
  expect parse_line(`{"id":"h","title":"Money Heist","alternates":["La casa de papel"],"score":9}`)
    == :change(put("h", "Money Heist", 9, ["La casa de papel"]))
  expect parse_line(`{"id":"a","withdraw":true}`) == :change(:withdraw("a"))
}

fn refusal(line: Str) -> Text {
  _ = parse_line(line) catch e { return e.reason }
  "accepted"
}

test refusal {
  `{"id":"a"}`                           => "a show needs a title"
  `{"id":"a","title":"Alf"}`             => "a show needs a score"
  `{"id":"a","withdraw":false}`          => "a show needs a title"
  `{"id":"a","withdraw":true,"score":1}` => "a withdrawal can't have a title, alternates or a score"
  `{"id":"","withdraw":true}`            => `"id": can't be blank`
  `{"id":"a","title":"A\tlf","score":1}` => `"title": can't have control characters`
  `{"id":"a","title":"Alf","alternates":[" "],"score":1}` => `"alternates[0]": can't be blank`
  `{"id":"a","title":"Alf","score":1.5}` => `"score": must be a whole number`
  `{"id":"a","title":"Alf","score":9223372036854775808}` => `"score": is out of range`
  `{"id":"a","title":"Alf","score":1,"withdrawn":true}` => "withdrawn isn't allowed here. Did you mean withdraw?"
  `{"title":"Alf","score":1}`            => `"id": is needed`
  `Alf`                                  => "must be JSON, but has a syntax error at byte 0"
}

test "a score line has an id and a score, in either order" {
  expect parse_line(each(`{"id":"a","score":-3}`, ` { "score" : -3, "id" : "a" }`))
    == :score("a", -3)
  expect parse_line(`{"id":"a","score":-9223372036854775808}`) == :score("a", Int.min_value())
}

test "a score line has no other field, even one that says nothing" {
  field = each(`"alternates":["A"]`, `"alternates":[]`, `"title":null`, `"withdraw":false`)
  expect refusal(`{"id":"a","score":1,` + field + "}") == "a show needs a title"
}

test "a score line's id and score have the usual limits" {
  expect refusal(`{"id":" ","score":1}`) == `"id": can't be blank`
  expect refusal(`{"id":"a\u0000","score":1}`) == `"id": can't have control characters`
  expect refusal(`{"id":"a","score":1.5}`) == `"score": must be a whole number`
  expect refusal(`{"id":"a","score":9223372036854775808}`) == `"score": is out of range`
  expect refusal(`{"id":"a","score":1,"score":2}`) == `"score": appears twice`
  expect refusal(`{"id":"a","score":null}`) == "a show needs a title"
  expect refusal(`{"score":1}`) == `"id": is needed`
}

test "the end line may have any spacing" {
  expect parse_line(each(`{"end":true}`, ` { "end" : true } `, "\t\{\"end\":\rtrue}")) is none
}

test "an end line has no other value, and no other field" {
  line = each(
    `{"end":false}`,
    `{"end":null}`,
    `{"end":1}`,
    `{"end":"true"}`,
    `{"end":true,"count":2}`,
    `{"end":true,"title":null}`,
    `{"end":true,"withdraw":false}`,
    `{"id":"a","withdraw":true,"end":true}`,
    `{"id":"a","title":"Alf","score":1,"end":null}`,
  )

  expect refusal(line) == `an end line has to be just {"end":true}`
}

test "a line that only looks like the end line is refused" {
  line = each(`{"end":false,"end":true}`, `{"end":true}}`, `{"End":true}`, `[true]`, `true`, `{}`)
  expect refusal(line) != "accepted"
}
