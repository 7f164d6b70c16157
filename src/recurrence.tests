import ./helpers { at, day }

test "starts off the rule are added, and its unwanted days are excluded" {
  rule = Rule { pattern: :daily, interval: 7, first: day("2027-01-05"), last: day("2027-01-26") }
  starts = ["2027-01-02T18:00", "2027-01-05T18:00", "2027-01-12T19:00", "2027-01-26T18:00"].map(at)
  recurrence = Recurrence(rule, starts[1].time, starts)

  expect recurrence.first() == at("2027-01-05T18:00")
  expect recurrence.rule_starts().size == 4
  expect recurrence.added == [at("2027-01-02T18:00"), at("2027-01-12T19:00")]
  expect recurrence.excluded == [at("2027-01-12T18:00"), at("2027-01-19T18:00")]
}
