// Where a councillor's ribbon runs, and where it breaks.
import ./clock { Span }
import ./eligibility { was_in_room }
import ./meeting { Councillor, Meeting }

pub data Piece { span: Span, is_in_room: Bool }

pub fn pieces(meeting: Meeting, councillor: Councillor, span: Span) -> List<Piece> {
  claim covers(result, span.from, span.to)
  claim result.all(piece => is_true(meeting, councillor, piece))

  var cut = List<Piece>(), from = span.from
  var is_in_room = was_in_room(meeting, councillor, from)
  for minute in span.from + 1..span.to {
    if was_in_room(meeting, councillor, minute) == is_in_room { continue }
    cut.push(Piece { span: Span { from, to: minute }, is_in_room })
    (from, is_in_room) = (minute, not is_in_room)
  }

  cut.push(Piece { span: Span { from, to: span.to }, is_in_room })
  cut
}

spec fn covers(cut: [Piece], from: Int, to: Int) -> Bool {
  cut.size > 0
    and cut[0].span.from == from
    and cut[cut.size - 1].span.to == to
    and every at in 1..cut.size { cut[at - 1].span.to == cut[at].span.from }
}

spec fn is_true(meeting: Meeting, councillor: Councillor, piece: Piece) -> Bool {
  every minute in piece.span.from..piece.span.to {
    was_in_room(meeting, councillor, minute) == piece.is_in_room
  }
}
