// What a correction has taken from an item: its pin, or the checker that it had gone out to.
import ./book { Book }
import ./eligibility { Obstacle }
import ./meeting { CouncillorId, ItemId }

pub type Lost = pin | checker(CouncillorId)

// `obstacle` is what ruled out the councillor called `name`, and is `not_recorded` if they were
// removed. The title is kept in case the item is removed later.
pub data Loss { item: ItemId, what: Lost, title: Text, name: Text, obstacle: Obstacle }

// Each such loss, among the items that are still in the book.
pub fn losses(before: Book, after: Book) -> List<Loss> {
  var lost = List<Loss>()
  for entry in after.meeting.entries() {
    (item, title) = (entry.id, entry.item.title)
    who = before.checkers.get(item)?.who() else continue
    obstacle = eligibility.obstacle(after.meeting, who, item) else continue
    name = after.meeting.councillors.get(who)?.name else before.meeting.councillors[who].name
    if before.checkers[item] is :pinned(_) {
      lost.push(Loss { item, what: :pin, title, name, obstacle })
    }

    if before.post.sent.has(item) {
      lost.push(Loss { item, what: :checker(who), title, name, obstacle })
    }
  }

  lost
}

pub fn Loss.still_stands(self, book: Book) -> Bool {
  match @what {
    :pin => book.checkers.get(@item) is not some(:pinned(_))
    :checker(who) => book.checkers.get(@item)?.who() != who
  }
}
