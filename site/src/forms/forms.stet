// Which form is open.
import ../rules/meeting { Entry }
import ./item_form { ItemForm }

pub type Choice = item(Entry?)

var chosen: Choice? = none

pub fn open(choice: Choice) { @chosen = choice }

pub view OpenForm() {
  match @chosen {
    some(:item(entry)) => <ItemForm key={entry?.id} entry={entry} on.close={@chosen = none}/>
    none => {}
  }
}
