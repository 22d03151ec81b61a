import ./book { Book }
import ./helpers {
  ashby, batra, correct, correct_councillor, correct_item, dunphy, eze, garrick, minute, monday,
  numbered, sent_sample, tuesday,
}
import ./sample { sample_meeting }
import ./tally { share_of }

test "marking one councillor's items sends just those, and moves nothing" {
  var book = Book(sample_meeting())
  book.mark_sent(:letter(eze), monday)
  expect book.post.sent.keys() == [numbered(107), numbered(110)]
  book.mark_sent(:covering_note, tuesday)
  expect book.post.sent.size == 10 and book.post.stage(numbered(109)) == :not_sent
  expect book.post.sent.filter((_, it) => it.date == monday).keys()
    == [numbered(107), numbered(110)]
  expect book.checkers == Book(sample_meeting()).checkers
}

test "a new title, wording or word count makes an item Changed, even once it's put back" {
  var book = sent_sample()
  (id, field) = (numbered(110), each(0..3))
  was = copy book.meeting.items[id]
  correct_item(edit book, id, it => match field {
    0 => it.title = "Bills"
    1 => it.summary = ""
    else => it.words = 500
  })

  book.reshare()
  expect book.post.stage(id) == :changed and book.checkers == sent_sample().checkers
  correct_item(edit book, id, it => it = was)
  expect book.post.stage(id) == :changed
  book.mark_sent(:letter(eze), tuesday)
  expect book.post.stage(id) == :sent and book.post.sent[id].date == tuesday
}

test "new times leave the stage alone" {
  var book = sent_sample()
  correct_item(edit book, numbered(111), it => it.span.to = minute("21:31"))
  expect book.post == sent_sample().post
}

test "an item whose checker is ruled out moves alone, and is Not sent even if it comes back" {
  var book = sent_sample()
  correct_councillor(edit book, dunphy, it => it.left = minute("21:00"))
  expect tally.moved(sent_sample(), book) == [numbered(108)]
    and share_of(book, garrick).words == 1_030
  correct_councillor(edit book, dunphy, it => it.left = none)
  expect book.checkers == sent_sample().checkers and book.post.stage(numbered(108)) == :not_sent
}

test "the rest are shared as evenly as what has gone out permits" {
  var book = Book(sample_meeting())
  book.mark_sent(:letter(ashby), monday)
  correct_councillor(edit book, dunphy, it => it.left = minute("21:00"))
  expect share_of(book, ashby).numbers() == ["102", "103"]
  totals = book.meeting.councillors.keys().map(who => share_of(book, who).words)
  expect totals.sorted() == [560, 590, 630, 640, 710, 760]
}

test "only a pin to someone else takes an item back" {
  var book = sent_sample()
  id = numbered(104)
  expect book.pin(id, dunphy) is not none and book.pin(id, batra) is none
  book.unpin(id)
  expect book.post == sent_sample().post
  expect book.pin(id, eze) is none and book.pin(id, batra) is none
  expect book.post.stage(id) == :not_sent
}

test "only an item that has been sent as it's now worded takes a reply" {
  var book = sent_sample()
  correct_item(edit book, numbered(110), it => it.words = 500)
  expect book.pin(numbered(104), eze) is none
  before = copy book
  id = numbered(each(104, 109, 110))
  expect book.record_reply(id, each(Reply.agreed, :queried("No."))) fails ReplyError.not_asked
  book.take_back_reply(id)
  expect book == before
}

test "a query needs a comment" {
  var book = sent_sample()
  blank = each("", " \n\t", "\u{A0}\u{FEFF}")
  expect book.record_reply(numbered(110), :queried(blank)) fails ReplyError.blank_comment
  expect book == sent_sample()
}

test "taking a reply back leaves the item as it was sent" {
  var book = sent_sample()
  book.record_reply(numbered(110), each(Reply.agreed, :queried("No.")))
  expect book != sent_sample()
  book.take_back_reply(numbered(110))
  expect book == sent_sample()
}

test "a comment keeps its author's name through edits and changes of hands, until another reply" {
  var book = sent_sample()
  id = numbered(110)
  book.record_reply(id, :queried(" Too much. "))
  correct_item(edit book, id, it => it.words = 500)
  correct_councillor(edit book, eze, it => it.name = "Ife Pike")
  correct(edit book, it => it.remove_councillor(eze))
  book.mark_sent(:covering_note, tuesday)
  expect book.post.stage(id) == :sent
  expect book.post.comments.values()
    == [Comment { author: eze, name: "Ife Pike", text: "Too much." }]
  if each(true, false) { book.record_reply(id, :agreed) } else { book.take_back_reply(id) }
  expect book.post.comments.is_empty()
}
