// The minute book: a meeting, who checks each of its items, and what has gone out to them.
import json { Json }
import time
import unicode
import ./balance { promised_choices }
import ./eligibility { Obstacle, eligible, is_true_reason, may_check, obstacle }
import ./meeting { CouncillorId, ItemId, Meeting }
import ./post { Mailing, Post, Reply, Sending, Stage, has_its_number_if_new }
import ./sharing { Checker, Checkers, Held, count_choices, is_most_even, is_proper, keeps_pins }

part book_proof

// Other files can't write these fields, and a book that's read from JSON is tested against these
// claims. So the page can't hold a book that breaks them.
pub type Book {
  pub readonly meeting: Meeting,
  pub readonly checkers: Checkers,
  // Whether a pin has been set or taken out since the reading was last shared out.
  pub readonly awaits_sharing: Bool = false,
  pub readonly post: Post = Post {},
  // Whether sending left few enough items to try every way, and one of those is more even.
  pub readonly could_be_evener: Bool = false,
}
  claim every id, _ in @meeting.items { @checkers.has(id) }
  claim every id, checker in @checkers {
    @meeting.items.has(id) and is_proper(@meeting, id, checker)
  }
  // What has gone out is with the councillor it was sent to, and reads as it did or is Changed.
  claim every id, sending in @post.sent {
    @checkers.get(id)?.who() == sending.to
      and @meeting.items.get(id) is some(item)
      and (sending.stage == :changed or item.reads_like(sending.item))
  }
  // It stays with them until they're ruled out or removed, unless it's pinned to someone else.
  claim every method except [pin] {
    every id, sending in (old self).post.sent {
      if may_check(@meeting, sending.to, id) { @post.sent.get(id)?.to == sending.to }
    }
  }
  // Only marking sends an item, or ends its being Changed, and only a reply makes it Agreed.
  claim every method except [mark_sent] {
    every id, sending in @post.sent {
      (old self).post.sent.get(id) is some(was)
        and sending == Sending { ..was, stage: sending.stage }
        and (if was.stage == :changed { sending.stage == :changed })
    }
  }
  claim every method except [record_reply] {
    every id, sending in @post.sent {
      if sending.stage == :agreed { (old self).post.sent.get(id) == sending }
    }
  }
  // Whoever loses an item that they were sent is due to be told.
  claim every method {
    every id, sending in (old self).post.sent {
      if not @post.sent.has(id) and @meeting.councillors.has(sending.to) {
        @post.untold.has((sending.to, id))
      }
    }
  }
  claim every method {
    if (old self).is_as_even_as_it_says() { @is_as_even_as_it_says() }
  }

pub Book is Json

// This isn't among the claims that a saved book is tested against, since that would take a search.
// book_file.stet does that search as a file is opened.
pub spec fn Book.is_as_even_as_it_says(self) -> Bool {
  not @is_settled()
    or count_choices(@meeting, @held()) > promised_choices
    or is_most_even(@meeting, @held(), @checkers)
}

// Whether the page calls the reading even. If not, it asks for it to be shared out again.
pub fn Book.is_settled(self) -> Bool { not @awaits_sharing and not @could_be_evener }

fn Book.held(self) -> Held { held(@checkers, @post) }

fn held(checkers: Checkers, post: Post) -> Held {
  claim every id: ItemId {
    result.get(id)
      == if checkers.get(id) is some(:pinned(_)) or post.sent.has(id) {
        checkers.get(id)
      } else {
        none
      }
  }

  checkers.filter((id, checker) => checker is :pinned(_) or post.sent.has(id))
}

pub fn Book.new(take meeting: Meeting) -> Book {
  claim result.is_as_even_as_it_says() and result.is_settled()
  claim result.post == Post {}

  checkers = sharing.share_out(meeting, Map(), Map())
  Book { meeting, checkers }
}

// Returns the reason if the pin is refused. No other item moves until the book is shared out again.
pub fn Book.pin(edit self, id: ItemId, who: CouncillorId) -> Obstacle? {
  claim (result is none) == may_check(old @meeting, who, id)
  claim if result is none { @checkers.get(id) == :pinned(who) } else { identical(self, old self) }
  claim if result is some(reason) { is_true_reason(@meeting, who, id, reason) }
  claim every other: ItemId {
    other == id or @checkers.get(other) == (old @checkers).get(other)
  }

  claim identical(@meeting, old @meeting)
  claim every other: ItemId {
    is_taken = other == id and result is none and (old @checkers).get(id)?.who() != who
    @post.sent.get(other) == if is_taken { none } else { (old @post).sent.get(other) }
  }

  if obstacle(@meeting, who, id) is some(reason) { return reason }
  @checkers[id] = :pinned(who)
  @post.follow(@meeting, @checkers)
  @awaits_sharing = true
  none
}

// The item stays with its checker, but is free to move at the next sharing unless it has gone out.
pub fn Book.unpin(edit self, id: ItemId) {
  claim @checkers.get(id) is not some(:pinned(_))
  claim @checkers.get(id) == match (old @checkers).get(id) {
    some(:pinned(who)) => some(Checker.shared(who))
    else => (old @checkers).get(id)
  }

  claim every other: ItemId {
    other == id or @checkers.get(other) == (old @checkers).get(other)
  }

  claim identical(@meeting, old @meeting) and identical(@post, old @post)

  some(:pinned(who)) = @checkers.get(id) else return
  @checkers[id] = :shared(who)
  @awaits_sharing = true
}

pub fn Book.reshare(edit self) {
  claim every id, checker in old @checkers {
    if checker is :pinned(_) { @checkers.get(id) == checker }
  }

  claim keeps_pins(@meeting, old @checkers, @checkers)
  claim identical(@meeting, old @meeting) and identical(@post, old @post)
  claim @is_as_even_as_it_says() and @is_settled()

  @checkers = sharing.share_out(@meeting, @checkers, @held())
  (@awaits_sharing, @could_be_evener) = (false, false)
  proof sharing.leaves_the_same_choices(@meeting, (old self).held(), held(@checkers, @post))
}

// Takes a corrected record of the meeting. If that alters who may check what, or how much there is
// to read, the book is shared out again. A pin that's no longer allowed comes out.
pub fn Book.revise(edit self, take meeting: Meeting) {
  claim identical(@meeting, old meeting)
  claim if @awaits_sharing { old @awaits_sharing }
  claim if @could_be_evener { old @could_be_evener }
  claim keeps_pins(@meeting, old @checkers, @checkers)
  claim every id, _ in @post.sent {
    (old @post).sent.has(id) and @checkers.get(id) == (old @checkers).get(id)
  }

  claim every id, was in (old @post).sent {
    @post.stage(id)
      == if not may_check(@meeting, was.to, id) {
        Stage.not_sent
      } else if @meeting.items[id].reads_like((old @meeting).items[id]) {
        was.stage
      } else {
        Stage.changed
      }
  }

  if not shares_alike(@meeting, meeting) {
    @checkers = sharing.share_out(meeting, @checkers, @held())
    (@awaits_sharing, @could_be_evener) = (false, false)
  } else {
    proof sharing.stays_as_even(@meeting, meeting, @held(), @checkers)
  }

  prove every id, was in @post.sent {
    (@checkers.get(id)?.who() == was.to) == may_check(meeting, was.to, id)
  }

  @post.follow(meeting, @checkers)
  @meeting = meeting
  proof sharing.leaves_the_same_choices(@meeting, (old self).held(), held(@checkers, @post))
}

// Records that a letter or the covering note has gone out.
pub fn Book.mark_sent(edit self, mailing: Mailing, today: time.Date) {
  claim identical(@meeting, old @meeting) and identical(@checkers, old @checkers)

  // An item's number comes from its entry, which this claim doesn't have. So `now.number` leaves it
  // open here, and the next claim says what it is.
  claim every id, item in @meeting.items {
    if @checkers[id].who() is some(to) and match mailing {
      :letter(who) => who == to and (old @post).stage(id) is :not_sent | :changed
      :covering_note => (old @post).stage(id) == :not_sent
    } {
      @post.sent.get(id) is some(now)
        and now == Sending { to, date: today, item, stage: :sent, number: now.number }
    } else {
      @post.sent.get(id) == (old @post).sent.get(id)
    }
  }

  claim every entry in @meeting.entries() { has_its_number_if_new(old @post, @post, entry) }

  // The harm would be to count a change as sent to someone who wasn't shown it.
  claim every id, was in (old @post).sent {
    mailing == :letter(was.to) or @post.sent.get(id) == was
  }

  @post.send(@meeting, @checkers, mailing, today)

  // A sharing that was only the best found doesn't become the best because fewer items can move.
  @could_be_evener = not @awaits_sharing
    and @is_shared_exactly()
    and sharing.share_out(@meeting, @checkers, @held()) != @checkers
  proof if @is_settled() and count_choices(@meeting, @held()) <= promised_choices {
    sharing.ignores_order(
      @meeting,
      @held(),
      sharing.share_out(@meeting, @checkers, @held()),
      @checkers,
    )
  }
}

pub fn Book.record_reply(edit self, id: ItemId, reply: Reply) {
  spec is_blank = reply is :queried(comment) and unicode.trim(comment).is_empty()
  claim succeeds == ((old @post).stage(id) is :sent | :queried | :agreed and not is_blank)
  claim if succeeds {
    @post.stage(id) == if reply == :agreed { Stage.agreed } else { Stage.queried }
  } else {
    identical(self, old self)
  }

  claim keeps_all_but_reply(old self, self, id)

  @post.record_reply(@meeting, id, reply)
  proof sharing.leaves_the_same_choices(@meeting, (old self).held(), held(@checkers, @post))
}

pub fn Book.take_back_reply(edit self, id: ItemId) {
  claim if (old @post).stage(id) is :sent | :queried | :agreed {
    @post.stage(id) == :sent and not @post.comments.has(id)
  } else {
    identical(self, old self)
  }

  claim keeps_all_but_reply(old self, self, id)

  @post.take_back_reply(id)
  proof sharing.leaves_the_same_choices(@meeting, (old self).held(), held(@checkers, @post))
}

spec fn keeps_all_but_reply(before: Book, after: Book, id: ItemId) -> Bool {
  identical(after.meeting, before.meeting)
    and identical(after.checkers, before.checkers)
    and every other: ItemId {
      other == id
        or (after.post.sent.get(other) == before.post.sent.get(other)
          and after.post.comments.get(other) == before.post.comments.get(other))
    }
}

fn shares_alike(before: Meeting, after: Meeting) -> Bool {
  claim if result { sharing.are_alike(before, after) }

  after.items.all((id, _) => before.items.has(id)) and before.items.all((id, item) => {
    after.items.get(id)?.words == item.words and eligible(before, id) == eligible(after, id)
  })
}

// Whether sharing out is sure to find the most even way that attendance and the held items permit.
pub fn Book.is_shared_exactly(self) -> Bool {
  claim result == (count_choices(@meeting, @held()) <= promised_choices)

  tasks = sharing.tasks_for(@meeting, @checkers, @held())
  proof sharing.counts_agree(@meeting, @held(), tasks.keys(), tasks.values())
  balance.is_exact(tasks.values())
}
