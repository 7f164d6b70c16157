import ./helpers { at }

fn named(name: Str) -> TimeZone { TimeZone.named(name) else panic("no such zone") }

test "a time names its zone, unless that's UTC" {
  start = at("2027-01-05T18:00:30")
  expect time("RDATE", named("Asia/Tokyo"), start) == "RDATE;TZID=Asia/Tokyo:20270105T180030"
  expect time("RDATE", named("UTC"), start) == "RDATE:20270105T180030Z"
}
