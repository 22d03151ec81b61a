// Which form is open.
import ../rules/meeting { Entry, Seat }
import ./councillor_form { CouncillorForm }
import ./item_form { ItemForm }

pub type Choice = item(Entry?) | councillor(Seat)

var chosen: Choice? = none

pub fn open(choice: Choice) { @chosen = choice }

pub view OpenForm() {
  match @chosen {
    some(:item(entry)) => <ItemForm key={entry?.id} entry={entry} on.close={@chosen = none}/>
    some(:councillor(seat)) => <CouncillorForm key={seat.id} seat={seat} on.close={@chosen = none}/>
    none => {}
  }
}
