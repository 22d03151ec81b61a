// What has gone out to the councillors.
import json { Json }
import time
import ./meeting { CouncillorId, Item, ItemId, Meeting }
import ./sharing { Checkers }

pub table Stage | label: Str {
  not_sent      | "Not sent"
  sent          | "Sent"
  changed       | "Changed"
  queried       | "Queried"
  agreed        | "Agreed"
}

pub Stage is Json

// Whether an item at this stage is due to go out.
pub fn Stage.is_due(self) -> Bool { self is :not_sent | :changed }

// An item that has gone out. `item` is as it stood when it was last sent.
pub data Sending { to: CouncillorId, date: time.Date, item: Item, stage: Stage }
  where stage != :not_sent

pub data Post { sent: Map<ItemId, Sending> = Map() }

pub fn Post.stage(self, id: ItemId) -> Stage { @sent.get(id)?.stage else :not_sent }

pub fn Post.send(
  edit self,
  meeting: Meeting,
  checkers: Checkers,
  only: CouncillorId?,
  today: time.Date,
) {
  for id, item in meeting.items {
    to = checkers[id].who() else continue
    if (only is none or only == to) and @stage(id).is_due() {
      @sent[id] = Sending { to, date: today, item, stage: :sent }
    }
  }
}

// Takes in a pin or a correction, given the record and the checkers that it has led to.
pub fn Post.follow(edit self, meeting: Meeting, checkers: Checkers) {
  @sent.retain((id, sending) => checkers.get(id)?.who() == sending.to)
  for id, edit sending in @sent {
    if not meeting.items[id].reads_like(sending.item) { sending.stage = :changed }
  }
}
