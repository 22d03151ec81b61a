// The ribbons that run down the page. Each row draws its own stretch of them.
import icons { Icon }
import ../actions/pinning
import ../desk
import ../rules/clock { Span }
import ../rules/eligibility { obstacle, was_in_room }
import ../rules/meeting { Entry, Seat }
import ../rules/ribbon
import ../rules/wording
import ./ink { ink }

pub view Heads() {
  live names = desk.seats.map(seat => copy seat.councillor.name)

  <Lanes>
    view lane(seat) {
      <span class="head">{wording.short_name(seat.councillor.name, @names)}</span>
    }
  </Lanes>
}

pub view BesideItem(entry: Entry) {
  <Lanes>
    view lane(seat) { <Crossing seat={seat} entry={entry}/> }
  </Lanes>
}

pub view BesidePause(span: Span) {
  <Lanes>
    view lane(seat) { <Stretch seat={seat} span={span}/> }
  </Lanes>
}

// The loose ends of the ribbons of those who were there at the close.
pub view Tails(last_minute: Int) {
  <Lanes>
    view lane(seat) {
      if was_in_room(desk.meeting, seat.councillor, last_minute) { <span class="silk tail"></span> }
    }
  </Lanes>
}

pub view Key() {
  <ul class="key ink-11" aria-hidden="true">
    <li><span class="silk swatch"></span>"In the room"</li>
    <li><span class="gap swatch"></span>"Out"</li>
    <li><span class="interest"></span>"Interest"</li>
    <li><span class="seal"><Icon name={icons.glasses}/></span>"Checks it"</li>
    <li><span class="seal pinned"><Icon name={icons.pin}/></span>"Press a ribbon to pin"</li>
  </ul>
}

// The notes and the margin say all that the ribbons show, so screen readers skip them.
view Lanes(lane: view(Seat)) {
  <div class="lanes" style.--count="{desk.seats.size}" aria-hidden="true">
    for seat in desk.seats {
      <div class="lane ink-{ink(seat)}">lane(seat)</div>
    }
  </div>
}

view Stretch(seat: Seat, span: Span) {
  for piece in ribbon.pieces(desk.meeting, seat.councillor, span) key piece.span.from {
    <span
      class={if piece.is_in_room { "silk" } else { "gap" }}
      style.flex-grow="{piece.span.minutes()}"
    ></span>
  }
}

// Where a ribbon passes an item. A click is a short cut for the menu in the margin.
view Crossing(seat: Seat, entry: Entry) {
  live checker = desk.book.checkers.get(entry.id) else :nobody
  live is_pinned = @checker == :pinned(seat.id)
  live tip = match obstacle(desk.meeting, seat.id, entry.id) {
    some(found) => "{seat.councillor.name} {wording.reason(found)}"
    none if @is_pinned => "Unpin {entry.number} from {seat.councillor.name}"
    none => "Pin {entry.number} to {seat.councillor.name}"
  }

  <Stretch seat={seat} span={entry.item.span}/>
  <button
    class="plain target"
    tabindex="-1"
    aria-label={@tip}
    data-tip={@tip}
    on.click={if @is_pinned { pinning.unpin(entry.id) } else { pinning.pin_by_ribbon(entry, seat) }}
  ></button>
  if @is_pinned {
    <span class="mark seal pinned"><Icon name={icons.pin}/></span>
  } else if @checker == :shared(seat.id) {
    <span class="mark seal"><Icon name={icons.glasses}/></span>
  } else if seat.councillor.has_interest_in(entry.id) {
    <span class="mark interest"></span>
  }
}
