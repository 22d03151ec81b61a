import ./helpers { item, minute, span }

// What keeps this councillor from an item that ran from 19:30 to 20:00.
fn obstacle_for(councillor: Councillor) -> Obstacle? {
  var meeting = Meeting()
  id = meeting.add_item(item("Budget", "19:30", "20:00"))
  who = meeting.add_councillor(councillor)
  obstacle(meeting, who, id)
}

const ada = Councillor { name: "Ada" }

test "arriving as an item begins is in time, and a minute later isn't" {
  expect obstacle_for(Councillor { ..ada, arrived: minute("19:30") }) is none
  expect obstacle_for(Councillor { ..ada, arrived: minute("19:31") })
    == :arrived_late(minute("19:31"))
}

test "leaving as an item ends is late enough, and a minute sooner isn't" {
  expect obstacle_for(Councillor { ..ada, left: minute("20:00") }) is none
  expect obstacle_for(Councillor { ..ada, left: minute("19:59") }) == :left_early(minute("19:59"))
}

test "a single minute out of the room counts, wherever it falls" {
  away = each(
    span("19:20", "19:31"),
    span("19:44", "19:45"),
    span("19:59", "20:30"),
    span("19:00", "21:00"),
  )
  expect obstacle_for(Councillor { ..ada, stepped_out: [span("18:00", "18:05"), away] })
    == :stepped_out(away)
}

test "stepping out on either side of an item doesn't" {
  stepped_out: List<Span> = [span("19:20", "19:30"), span("20:00", "20:10")]
  expect obstacle_for(Councillor { ..ada, stepped_out }) is none
}

test "someone who was absent checks nothing" {
  expect obstacle_for(Councillor { ..ada, is_absent: true }) == :absent
}

test "any interest bars an item, and leaving for it bars one that overlaps it too" {
  var meeting = Meeting()
  grants = meeting.add_item(item("Grants", "19:00", "19:11"))
  rents = meeting.add_item(item("Rents", "19:10", "19:20"))
  leaver = meeting.add_councillor(Councillor { ..ada, withdrew_from: [grants] })
  stayer = meeting.add_councillor(Councillor { name: "Bo", stayed_for: [grants] })
  expect obstacle(meeting, leaver, grants) == :declared_interest
  expect obstacle(meeting, stayer, grants) == :declared_interest
  expect obstacle(meeting, leaver, rents) == :withdrew_from_another(span("19:00", "19:11"))
  expect eligible(meeting, grants).is_empty()
  expect eligible(meeting, rents) == [stayer]
}
