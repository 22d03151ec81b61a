// Chooses a checker for each item. The balancing only proposes, and a small proved step decides.
import json { Json }
import ./balance
import ./eligibility { eligible, may_check, obstacle }
import ./exact { Task }
import ./meeting { CouncillorId, ItemId, Meeting }

pub type Checker = nobody | shared(CouncillorId) | pinned(CouncillorId)
pub Checker is Json

pub fn Checker.who(self) -> CouncillorId? {
  match self {
    :nobody => none
    :shared(who) | :pinned(who) => who
  }
}

pub type Checkers = Map<ItemId, Checker>

// A checker has to be eligible, and an item goes without only if nobody is.
pub fn is_proper(meeting: Meeting, id: ItemId, checker: Checker) -> Bool {
  match checker {
    :nobody => meeting.councillors.all((who, _) => not may_check(meeting, who, id))
    :shared(who) | :pinned(who) => may_check(meeting, who, id)
  }
}

// Every pin that's still allowed has stayed, and there are no others.
pub spec fn keeps_pins(meeting: Meeting, before: Checkers, after: Checkers) -> Bool {
  every id: ItemId {
    every who: CouncillorId {
      (after.get(id) == :pinned(who))
        == (before.get(id) == :pinned(who) and may_check(meeting, who, id))
    }
  }
}

pub fn share_out(meeting: Meeting, before: Checkers) -> Checkers {
  claim every id, _ in meeting.items { result.has(id) }
  claim every id, checker in result { meeting.items.has(id) and is_proper(meeting, id, checker) }
  claim keeps_pins(meeting, before, result)

  proposed = propose(meeting, before)
  var checkers = Map<ItemId, Checker>()
  for id, _ in meeting.items {
    invariant every done, checker in checkers {
      meeting.items.has(done)
        and checker == decide(meeting, done, before.get(done), proposed.get(done))
    }

    checkers[id] = decide(meeting, id, before.get(id), proposed.get(id))
  }

  checkers
}

fn decide(meeting: Meeting, id: ItemId, before: Checker?, proposed: CouncillorId?) -> Checker {
  claim is_proper(meeting, id, result)
  claim every who: CouncillorId {
    (result == :pinned(who)) == (before == :pinned(who) and may_check(meeting, who, id))
  }

  candidates = eligible(meeting, id)
  if before is some(:pinned(who)) and candidates.has(who) { return :pinned(who) }
  if proposed is some(who) and candidates.has(who) { return :shared(who) }
  if candidates.first() is some(who) { :shared(who) } else { :nobody }
}

fn propose(meeting: Meeting, before: Checkers) -> Map<ItemId, CouncillorId> {
  everyone = meeting.councillors.keys()
  tasks = tasks_for(meeting, before)
  readers = balance.deal(tasks.values(), everyone.size)
  var proposed = Map<ItemId, CouncillorId>()
  for at, id in tasks.keys() { proposed[id] = everyone[readers[at]] }
  proposed
}

// A pinned item is a task with one reader, so that its words count toward their load. An item that
// nobody may check isn't a task at all.
pub fn tasks_for(meeting: Meeting, checkers: Checkers) -> Map<ItemId, Task> {
  everyone = meeting.councillors.keys()
  var tasks = Map<ItemId, Task>()
  for id, item in meeting.items {
    checker = checkers.get(id) else :nobody
    var candidates = eligible(meeting, id)
    if checker is :pinned(who) and candidates.has(who) { candidates = [who] }
    if candidates.is_empty() { continue }
    tasks[id] = Task {
      words: item.words,
      readers: candidates.filter_map(who => everyone.find(who)),
      holder: everyone.find_where(who => checker.who() == who),
    }
  }

  tasks
}
