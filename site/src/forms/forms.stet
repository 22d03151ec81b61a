// Which form is open.
import ../rules/enquiry { Enquiry }
import ../rules/meeting { Entry, Seat }
import ./councillor_form { CouncillorForm }
import ./frame
import ./item_form { ItemForm }
import ./heading_form { HeadingForm }
import ./names_form { NamesForm }
import ./reply_form { ReplyForm }
import ./split_form { SplitForm }

pub type Choice = item(Entry?) | split(Entry) | councillor(Seat) | names | heading | reply(Enquiry)

var chosen: Choice? = none

pub fn open(choice: Choice) {
  frame.tie_to_this_meeting()
  @chosen = choice
}

pub view OpenForm() {
  match @chosen {
    some(:item(entry)) => <ItemForm key={entry?.id} entry={entry} on.close={@chosen = none}/>
    some(:split(entry)) => <SplitForm key={entry.id} entry={entry} on.close={@chosen = none}/>
    some(:councillor(seat)) => <CouncillorForm key={seat.id} seat={seat} on.close={@chosen = none}/>
    some(:names) => <NamesForm on.close={@chosen = none}/>
    some(:heading) => <HeadingForm on.close={@chosen = none}/>
    some(:reply(seen)) => <ReplyForm key={seen.entry.id} seen={seen} on.close={@chosen = none}/>
    none => {}
  }
}
