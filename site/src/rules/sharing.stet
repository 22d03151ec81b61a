// Chooses a checker for each item. The balancing only proposes, and a small proved step decides.
import json { Json }
import ./balance
import ./eligibility { eligible, may_check, obstacle }
import ./exact { Task, is_deal, square, words_dealt, words_if }
import ./meeting { CouncillorId, ItemId, Meeting }

part evenness, evenness_proof

pub type Checker = nobody | shared(CouncillorId) | pinned(CouncillorId)
pub Checker is Json

pub fn Checker.who(self) -> CouncillorId? {
  // Evenness is defined by this, and would be trivially true if it gave none.
  claim every who: CouncillorId {
    (result == who) == (self == :shared(who) or self == :pinned(who))
  }

  match self {
    :nobody => none
    :shared(who) | :pinned(who) => who
  }
}

pub type Checkers = Map<ItemId, Checker>

// A checker has to be eligible, and an item goes without only if nobody is.
pub fn is_proper(meeting: Meeting, id: ItemId, checker: Checker) -> Bool {
  match checker {
    :nobody => meeting.councillors.all((who, _) => not may_check(meeting, who, id))
    :shared(who) | :pinned(who) => may_check(meeting, who, id)
  }
}

// Every pin that's still allowed has stayed, and there are no others.
pub spec fn keeps_pins(meeting: Meeting, before: Checkers, after: Checkers) -> Bool {
  every id: ItemId {
    every who: CouncillorId {
      (after.get(id) == :pinned(who))
        == (before.get(id) == :pinned(who) and may_check(meeting, who, id))
    }
  }
}

pub fn share_out(meeting: Meeting, before: Checkers) -> Checkers {
  claim every id, _ in meeting.items { result.has(id) }
  claim every id, checker in result { meeting.items.has(id) and is_proper(meeting, id, checker) }
  claim keeps_pins(meeting, before, result)
  claim if count_choices(meeting, result) <= 14 { is_most_even(meeting, result) }

  proposed = propose(meeting, before)
  var checkers = Map<ItemId, Checker>()
  for id, _ in meeting.items {
    invariant every done, checker in checkers {
      meeting.items.has(done)
        and checker == decide(meeting, done, before.get(done), proposed.get(done))
    }

    checkers[id] = decide(meeting, id, before.get(id), proposed.get(id))
  }

  prove follows(meeting, before, proposed, checkers)
  proof leaves_the_same_choices(meeting, before, checkers)
  checkers
}

fn decide(meeting: Meeting, id: ItemId, before: Checker?, proposed: CouncillorId?) -> Checker {
  claim is_proper(meeting, id, result)
  claim every who: CouncillorId {
    (result == :pinned(who)) == (before == :pinned(who) and may_check(meeting, who, id))
  }

  claim if proposed is some(who) and may_check(meeting, who, id) {
    result is :pinned(_) or result == :shared(who)
  }

  candidates = eligible(meeting, id)
  if before is some(:pinned(who)) and candidates.has(who) { return :pinned(who) }
  if proposed is some(who) and candidates.has(who) { return :shared(who) }
  if candidates.first() is some(who) { :shared(who) } else { :nobody }
}

fn propose(meeting: Meeting, before: Checkers) -> Map<ItemId, CouncillorId> {
  claim if count_choices(meeting, before) <= 14 { is_best_proposal(meeting, before, result) }

  everyone = meeting.councillors.keys()
  tasks = tasks_for(meeting, before)
  readers = balance.deal(tasks.values(), everyone.size)
  var proposed = Map<ItemId, CouncillorId>()
  for at, id in tasks.keys() {
    invariant every done in 0..at { proposed.get(tasks.keys()[done]) == everyone[readers[done]] }

    proposed[id] = everyone[readers[at]]
  }

  proof counts_agree(meeting, before, tasks.keys(), tasks.values())
  proof if count_choices(meeting, before) <= 14 {
    best_deal_is_best_proposal(meeting, before, tasks.keys(), tasks.values(), readers, proposed)
  }

  proposed
}

// A pinned item is a task with one reader, so that its words count toward their load. An item that
// nobody may check isn't a task at all.
pub fn tasks_for(meeting: Meeting, checkers: Checkers) -> Map<ItemId, Task> {
  claim are_tasks_for(meeting, checkers, result.keys(), result.values())

  everyone = meeting.councillors.keys()
  var tasks = Map<ItemId, Task>()
  for at, id in meeting.items.keys() {
    invariant tasks.keys()
      == meeting.items.keys()[..at].filter(done => can_be_checked(meeting, done))
    invariant every done, task in tasks { is_task_for(meeting, checkers, done, task) }

    prove not tasks.has(id)
    if task_for(meeting, checkers, id, everyone) is some(task) { tasks[id] = task }
  }

  tasks
}

fn task_for(meeting: Meeting, checkers: Checkers, id: ItemId, everyone: [CouncillorId]) -> Task? {
  proved require everyone == meeting.councillors.keys()
  claim (result is not none) == can_be_checked(meeting, id)
  claim if result is some(task) { is_task_for(meeting, checkers, id, task) }

  checker = checkers.get(id) else :nobody
  var candidates = eligible(meeting, id)
  if checker is :pinned(who) and candidates.has(who) { candidates = [who] }
  prove if candidates.size > 1 { candidates[0] != candidates[1] }
  prove (candidates.size > 1) == has_choice(meeting, checkers, id)
  if candidates.is_empty() { return none }
  prove every who in candidates { everyone.has(who) }
  Task {
    words: meeting.items[id].words,
    readers: candidates.map(who => everyone.find(who) else panic("a candidate isn't a councillor")),
    holder: everyone.find_where(who => checker.who() == who),
  }
}
