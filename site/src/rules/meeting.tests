import ./helpers { item, minute }

test "items are numbered in the order that they were taken, even past midnight" {
  var meeting = Meeting()
  meeting.heading.first_number = 40
  meeting.add_item(item("Last", "00:05", "00:20"))
  meeting.add_item(item("First", "19:00", "19:10"))
  meeting.add_item(item("Long", "19:10", "00:05"))
  expect meeting.entries().map(it => "{it.number} {it.item.title}")
    == ["40 First", "41 Long", "42 Last"]
}

test "removing an item removes the interests in it, and no others" {
  var meeting = Meeting()
  grants = meeting.add_item(item("Grants", "19:00", "19:10"))
  rents = meeting.add_item(item("Rents", "19:10", "19:20"))
  ada = meeting.add_councillor(Councillor {
    name: "Ada",
    withdrew_from: [grants, rents],
    stayed_for: [grants],
  })

  meeting.remove_item(grants)
  expect meeting.councillors[ada] == Councillor { name: "Ada", withdrew_from: [rents] }
}

test "the parts of a split item share its time and words, and are numbered by time" {
  var meeting = Meeting()
  budget = meeting.add_item(item("Budget", "23:40", "00:20", words: 700))
  meeting.add_item(item("Overlap", "23:50", "23:55"))
  meeting.add_item(item("Rents", "00:20", "00:30"))
  meeting.split_item(budget, Cut {
    at: minute("00:05"),
    title: "Precept",
    words: 200,
    first_summary: "Noted.",
    second_summary: "Resolved.",
  })

  expect meeting.entries()[0].id == budget
  expect meeting.entries().map(it => copy it.item) == [
    Item { ..item("Budget", "23:40", "00:05", words: 500), summary: "Noted." },
    item("Overlap", "23:50", "23:55"),
    Item { ..item("Precept", "00:05", "00:20", words: 200), summary: "Resolved." },
    item("Rents", "00:20", "00:30"),
  ]
}

test "an interest in a split item is in both parts, and nobody else gains one" {
  var meeting = Meeting()
  grants = meeting.add_item(item("Grants", "19:00", "19:10"))
  rents = meeting.add_item(item("Rents", "19:10", "19:20"))
  meeting.add_councillor(Councillor { name: "Ada", withdrew_from: [grants, rents] })
  meeting.add_councillor(Councillor { name: "Bo", withdrew_from: [rents], stayed_for: [grants] })
  meeting.add_councillor(Councillor { name: "Cy", stayed_for: [rents] })
  loans = meeting.split_item(grants, Cut { at: minute("19:05"), title: "Loans", words: 40 })
  expect meeting.councillors.values() == [
    Councillor { name: "Ada", withdrew_from: [grants, loans, rents] },
    Councillor { name: "Bo", withdrew_from: [rents], stayed_for: [grants, loans] },
    Councillor { name: "Cy", stayed_for: [rents] },
  ]
}
