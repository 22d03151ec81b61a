// The checker's name, in the margin beside an item.
import ../desk
import ../rules/meeting { Entry }
import ./ink { ink }

pub view Margin(entry: Entry) {
  live checker = desk.book.checkers.get(entry.id) else :nobody
  live holder = desk.seats.first_where(seat => @checker.who() == seat.id)

  if @holder is some(seat) {
    <span class="checker signature ink-{ink(seat)}" key={seat.id}>{seat.councillor.name}</span>
  } else {
    <span class="checker stamp">"Nobody eligible"</span>
  }
}
