// What has gone out to the councillors, and what has come back.
import json { Json }
import time
import unicode
import ./meeting { CouncillorId, Entry, Item, ItemId, Meeting }
import ./sharing { Checkers }

pub table Stage | label: Str {
  not_sent      | "Not sent"
  sent          | "Sent"
  changed       | "Changed"
  queried       | "Queried"
  agreed        | "Agreed"
}

pub Stage is Json

pub fn Stage.takes_a_reply(self) -> Bool { self is :sent | :queried | :agreed }

// The two things that the clerk can mark as sent.
pub type Mailing = letter(CouncillorId) | covering_note

// Whether marking it makes an item Sent, given the item's checker and stage. The covering note
// doesn't give the wording, so only a letter can send a change.
pub fn Mailing.sends(self, checker: CouncillorId?, stage: Stage) -> Bool {
  match self {
    :letter(to) => checker == to and stage is :not_sent | :changed
    :covering_note => checker is not none and stage == :not_sent
  }
}

// An item that has gone out. `item` and `number` are as they stood when it was last sent, though
// older books didn't keep the number.
pub data Sending {
  to: CouncillorId,
  date: time.Date,
  item: Item,
  stage: Stage,
  number: Int? = none,
} where stage != :not_sent

// The number that it was sent under, if that isn't the one that it has now.
pub fn Sending.former_number(self, now: Int) -> Int? {
  if @number == now { none } else { @number }
}

pub type Reply = agreed | queried(comment: Text)
pub type ReplyError = not_asked | blank_comment | out_of_date

// It has its own copy of the author's name, since it outlasts their removal.
pub data Comment { author: CouncillorId, name: Text, text: Text }

// A book's post is changed only through the book's methods, which keep it in step with the record.
pub data Post {
  sent: Map<ItemId, Sending> = Map(),
  comments: Map<ItemId, Comment> = Map(),
  // Who hasn't yet been told that an item has left them, and the title that they know it by.
  untold: Map<(CouncillorId, ItemId), Text> = Map(),
}

pub fn Post.stage(self, id: ItemId) -> Stage { @sent.get(id)?.stage else :not_sent }

pub fn Post.send(
  edit self,
  meeting: Meeting,
  checkers: Checkers,
  mailing: Mailing,
  today: time.Date,
) {
  claim every id: ItemId {
    @sent.get(id) == once_sent(old self, meeting, checkers, mailing, today, id)
  }

  numbers = meeting.numbers()
  for id, item in meeting.items {
    invariant every other: ItemId {
      @sent.get(other)
        == if _rest.has(other) {
          (old @sent).get(other)
        } else {
          once_sent(old self, meeting, checkers, mailing, today, other)
        }
    }

    to = checkers[id].who() else continue
    if mailing.sends(to, @stage(id)) {
      @sent[id] = Sending { to, date: today, item, stage: :sent, number: numbers.get(id) }
    }
  }

  // Only a letter tells a councillor what they no longer need to check.
  if mailing is :letter(to) { @untold.retain((untold, _) => untold.0 != to) }
}

spec fn once_sent(
  before: Post,
  meeting: Meeting,
  checkers: Checkers,
  mailing: Mailing,
  today: time.Date,
  id: ItemId,
) -> Sending? {
  if meeting.items.get(id) is some(item)
      and checkers.get(id)?.who() is some(to)
      and match before.stage(id) {
        :not_sent => mailing == :letter(to) or mailing == :covering_note
        :changed => mailing == :letter(to)
        else => false
      } {
    return Sending { to, date: today, item, stage: :sent, number: meeting.numbers().get(id) }
  }

  before.sent.get(id)
}

// If the item has just been sent, it's recorded under the entry's number.
pub spec fn has_its_number_if_new(before: Post, after: Post, entry: Entry) -> Bool {
  now = after.sent.get(entry.id) else return true
  before.sent.get(entry.id) == now or now.number == entry.number
}

pub fn Post.record_reply(edit self, meeting: Meeting, id: ItemId, reply: Reply) {
  if not @stage(id).takes_a_reply() { fail ReplyError.not_asked }
  match reply {
    :agreed => {
      @sent[id].stage = :agreed
      @comments.swap_remove(id)
    }
    :queried(comment) => {
      (author, text) = (@sent[id].to, unicode.trim(comment))
      if text.is_empty() { fail ReplyError.blank_comment }
      @sent[id].stage = :queried
      @comments[id] = Comment { author, name: meeting.councillors[author].name, text }
    }
  }
}

// An item that has been sent again may still have the comment from an earlier reply.
pub fn Post.can_take_back(self, id: ItemId) -> Bool {
  @stage(id) is :queried | :agreed or (@stage(id) == :sent and @comments.has(id))
}

pub fn Post.take_back_reply(edit self, id: ItemId) {
  if not @can_take_back(id) { return }
  @sent[id].stage = :sent
  @comments.swap_remove(id)
}

// Takes in a pin or a correction, given the record and the checkers that it has led to.
pub fn Post.follow(edit self, meeting: Meeting, checkers: Checkers) {
  claim every id, _ in @sent { (old @sent).has(id) }
  claim every id, was in old @sent {
    if checkers.get(id)?.who() != was.to {
      not @sent.has(id) and (if meeting.councillors.has(was.to) { @untold.has((was.to, id)) })
    } else if meeting.items.get(id) is some(item) and item.reads_like(was.item) {
      @sent.get(id) == was
    } else {
      @sent.get(id) == Sending { ..was, stage: :changed }
    }
  }

  for id, sending in @sent {
    invariant every done, was in @sent {
      _rest.has(done) or checkers.get(done)?.who() == was.to or @untold.has((was.to, done))
    }

    if checkers.get(id)?.who() != sending.to { @untold[(sending.to, id)] = sending.item.title }
  }

  @untold.retain((told, _) => meeting.councillors.has(told.0))
  @sent.retain((id, sending) => checkers.get(id)?.who() == sending.to)
  for id, edit sending in @sent {
    if not meeting.items[id].reads_like(sending.item) { sending.stage = :changed }
  }

  @comments.retain((id, _) => meeting.items.has(id))
  for _, edit comment in @comments {
    if meeting.councillors.get(comment.author) is some(author) { comment.name = author.name }
  }
}
