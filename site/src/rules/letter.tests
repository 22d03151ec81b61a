import ./helpers {
  ashby, batra, correct, correct_councillor, correct_item, dunphy, eze, minute, numbered,
  sent_sample, tuesday,
}
import ./post { Mailing }
import ./sample { sample_meeting }

fn letter(book: Book, who: CouncillorId) -> Letter { letter_to(book, who) else panic("no letter") }

fn released(book: Book, who: CouncillorId) -> List<Text> {
  letter(book, who).releases.map(it => it.text())
}

test "a letter has what's to be checked, what has changed, and what's no longer theirs" {
  var book = sent_sample()
  expect book.pin(numbered(104), eze) is none and book.pin(numbered(108), eze) is none
  expect book.pin(numbered(111), eze) is none
  book.mark_sent(:letter(eze), tuesday)
  book.record_reply(numbered(104), :queried("Twelve."))
  expect book.pin(numbered(108), batra) is none
  correct_item(edit book, numbered(110), it => it.summary = "Paid.\n\nIn full.")
  correct(edit book, it => it.remove_item(numbered(111)))
  expect letter(book, eze).text() == """
    Draft minutes
    Much Haddling Town Council
    Ordinary meeting, Tuesday 5 January 2027

    Dear Ife Eze,

    Please read what follows closely, and tell me whether you agree it.

    107 Repairs to the market clock (20:46–20:58)
    Resolved: to seek three quotations. The clock remains right twice a day.

    110 Accounts for payment (21:18–21:26)
    [Changed since it was sent to you]
    Paid.

    In full.

    You no longer need to check 108 Geese on the mill pond.
    You no longer need to check “Correspondence and next meeting”.
    """
}

test "a release stays until that councillor's own letter is marked" {
  var book = sent_sample()
  expect book.pin(numbered(104), eze) is none
  book.mark_sent(each(Mailing.covering_note, :letter(eze)), tuesday)
  expect letter(book, batra).is_due()
  book.mark_sent(:letter(batra), tuesday)
  expect letter(book, batra).is_empty() and not letter(book, batra).is_due()
}

test "a release is left out while the item is theirs again, and comes back if it leaves again" {
  var book = sent_sample()
  for _ in 0..2 {
    correct_councillor(edit book, dunphy, it => it.left = minute("21:00"))
    expect released(book, dunphy) == ["You no longer need to check 108 Geese on the mill pond."]
    correct_councillor(edit book, dunphy, it => it.left = none)
    expect released(book, dunphy).is_empty()
  }
}

test "nobody is released from an item that hadn't gone out" {
  var book = Book(sample_meeting())
  expect book.pin(numbered(104), eze) is none
  correct(edit book, it => it.remove_item(numbered(102)))
  expect book.post.untold.is_empty()
}

test "a release follows the item's number, and names a removed one as it was sent" {
  var book = sent_sample()
  expect book.pin(numbered(102), eze) is none
  correct_item(edit book, numbered(102), it => it.title = "Last time")
  correct(edit book, it => it.remove_item(numbered(101)))
  expect released(book, ashby) == ["You no longer need to check 101 Last time."]
  correct(edit book, it => it.remove_item(numbered(102)))
  expect released(book, ashby) == ["You no longer need to check “Minutes of the December meeting”."]
}
