// An invented meeting, with one of each thing that can keep a councillor from checking an item.
import time
import ./clock { Span, at }
import ./meeting { Councillor, Heading, Item, ItemId, Meeting, Words }

pub fn sample_meeting() -> Meeting {
  var meeting = Meeting()
  meeting.heading = Heading {
    council: "Much Haddling Town Council",
    title: "Ordinary meeting",
    date: time.Date.of(2027, 1, 5),
    first_number: 101,
  }

  var ids = List<ItemId>()
  for item in items() { ids.push(meeting.add_item(item)) }
  (planning, rents, permits) = (ids[3], ids[5], ids[8])
  for councillor in councillors(planning, rents, permits) { meeting.add_councillor(councillor) }
  meeting
}

fn councillors(planning: ItemId, rents: ItemId, permits: ItemId) -> List<Councillor> {
  phone_call = Span { from: at(20, 4), to: at(20, 11) }
  [
    Councillor { name: "Margaret Ashby", withdrew_from: [rents], stayed_for: [permits] },
    Councillor { name: "Dev Batra", arrived: at(19, 18), stayed_for: [permits] },
    Councillor { name: "Joan Corrigan", left: at(20, 52) },
    Councillor { name: "Tom Dunphy", withdrew_from: [planning, permits] },
    Councillor { name: "Ife Eze", stayed_for: [rents, permits] },
    Councillor { name: "Wilf Garrick", stepped_out: [phone_call], stayed_for: [permits] },
  ]
}

fn items() -> List<Item> {
  [
    minute(
      "Apologies and declarations",
      "19:00",
      "19:05",
      120,
      "Cllr Batra had sent word that his train was held outside the junction.",
    ),
    minute(
      "Minutes of the December meeting",
      "19:05",
      "19:10",
      90,
      "Signed as a true record, once “manger” had been corrected to “manager”.",
    ),
    minute(
      "Public questions",
      "19:10",
      "19:28",
      540,
      "Four residents spoke, three of them about the same pothole.",
    ),
    minute(
      "Eleven houses at Tanner’s Field",
      "19:28",
      "19:52",
      710,
      "Resolved: to object, unless the footpath is kept and the drainage shown to be sufficient.",
    ),
    minute(
      "Budget and precept",
      "19:52",
      "20:25",
      760,
      "Resolved: to set a precept of £184,200, a rise of 3.1% for a Band D household.",
    ),
    minute(
      "Allotment rents",
      "20:35",
      "20:46",
      410,
      "Resolved: that a full plot be £42 a year from Lady Day.",
    ),
    minute(
      "Repairs to the market clock",
      "20:46",
      "20:58",
      360,
      "Resolved: to seek three quotations. The clock remains right twice a day.",
    ),
    minute(
      "Geese on the mill pond",
      "20:58",
      "21:12",
      470,
      "After a full and frank discussion, a working party was formed.",
    ),
    minute(
      "Parking permits for councillors",
      "21:12",
      "21:18",
      180,
      "Considered under a dispensation. Resolved: to give the permits up.",
    ),
    minute(
      "Accounts for payment",
      "21:18",
      "21:26",
      280,
      "Resolved: that payments of £9,416.27 be approved.",
    ),
    minute(
      "Correspondence and next meeting",
      "21:26",
      "21:30",
      150,
      "The Council will meet again on 2 February.",
    ),
  ]
}

fn minute(title: Str, from: Str, to: Str, words: Words, summary: Str) -> Item {
  (some(start), some(end)) =
    (clock.parse(from), clock.parse(to)) else panic("a sample time is wrong")
  Item { title, span: Span { from: start, to: end }, words, summary }
}
