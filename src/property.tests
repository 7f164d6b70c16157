import ./helpers { at, zone_named }

test "a time names its zone, unless that's UTC" {
  start = at("2027-01-05T18:00:30")
  expect time("RDATE", zone_named("Asia/Tokyo"), start) == "RDATE;TZID=Asia/Tokyo:20270105T180030"
  expect time("RDATE", zone_named("UTC"), start) == "RDATE:20270105T180030Z"
}
