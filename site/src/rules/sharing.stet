// Chooses a checker for each item. The balancing only proposes, and a small proved step decides.
import json { Json }
import ./balance { promised_choices }
import ./eligibility { eligible, may_check, obstacle }
import ./exact { Task, is_deal, square, words_dealt, words_if }
import ./meeting { CouncillorId, ItemId, Meeting }

part evenness, evenness_proof

pub type Checker = nobody | shared(CouncillorId) | pinned(CouncillorId)
pub Checker is Json

pub fn Checker.who(self) -> CouncillorId? {
  // Evenness is defined by this, and would be trivially true if it gave none.
  claim every who: CouncillorId {
    (result == who) == (self == :shared(who) or self == :pinned(who))
  }

  match self {
    :nobody => none
    :shared(who) | :pinned(who) => who
  }
}

pub type Checkers = Map<ItemId, Checker>

// The checkers of the items that sharing has to leave alone, for as long as they're eligible.
pub type Held = Checkers

// A checker has to be eligible, and an item goes without only if nobody is.
pub fn is_proper(meeting: Meeting, id: ItemId, checker: Checker) -> Bool {
  match checker {
    :nobody => meeting.councillors.all((who, _) => not may_check(meeting, who, id))
    :shared(who) | :pinned(who) => may_check(meeting, who, id)
  }
}

// Every pin that's still allowed has stayed, and there are no others.
pub spec fn keeps_pins(meeting: Meeting, before: Checkers, after: Checkers) -> Bool {
  every id: ItemId {
    every who: CouncillorId {
      (after.get(id) == :pinned(who))
        == (before.get(id) == :pinned(who) and may_check(meeting, who, id))
    }
  }
}

pub fn share_out(meeting: Meeting, before: Checkers, held: Held) -> Checkers {
  proved require every id, checker in held { before.get(id) == checker }
  proved require every id, checker in before {
    if checker is :pinned(_) { held.has(id) }
  }

  claim every id, _ in meeting.items { result.has(id) }
  claim every id, checker in result { meeting.items.has(id) and is_proper(meeting, id, checker) }
  claim keeps_pins(meeting, before, result)
  claim every id, checker in held {
    if checker.who() is some(who) and may_check(meeting, who, id) { result.get(id) == checker }
  }

  claim if count_choices(meeting, held) <= promised_choices { is_most_even(meeting, held, result) }

  proposed = propose(meeting, before, held)
  var checkers = Map<ItemId, Checker>()
  for id, _ in meeting.items {
    invariant every done, checker in checkers {
      meeting.items.has(done)
        and checker == decide(meeting, done, held.get(done), proposed.get(done))
    }

    checkers[id] = decide(meeting, id, held.get(id), proposed.get(id))
  }

  prove follows(meeting, held, proposed, checkers)
  checkers
}

fn decide(meeting: Meeting, id: ItemId, held: Checker?, proposed: CouncillorId?) -> Checker {
  claim is_proper(meeting, id, result)
  claim every who: CouncillorId {
    (result == :pinned(who)) == (held == :pinned(who) and may_check(meeting, who, id))
  }

  claim if held?.who() is some(who) and may_check(meeting, who, id) { held == result }
  claim if proposed is some(who) and may_check(meeting, who, id) {
    (held == result and result != :nobody) or result == :shared(who)
  }

  candidates = eligible(meeting, id)
  if held is some(checker) and checker.who() is some(who) and candidates.has(who) { return checker }
  if proposed is some(who) and candidates.has(who) { return :shared(who) }
  if candidates.first() is some(who) { :shared(who) } else { :nobody }
}

fn propose(meeting: Meeting, before: Checkers, held: Held) -> Map<ItemId, CouncillorId> {
  claim if count_choices(meeting, held) <= promised_choices {
    is_best_proposal(meeting, held, result)
  }

  everyone = meeting.councillors.keys()
  tasks = tasks_for(meeting, before, held)
  readers = balance.deal(tasks.values(), everyone.size)
  var proposed = Map<ItemId, CouncillorId>()
  for at, id in tasks.keys() {
    invariant every done in 0..at { proposed.get(tasks.keys()[done]) == everyone[readers[done]] }

    proposed[id] = everyone[readers[at]]
  }

  proof counts_agree(meeting, held, tasks.keys(), tasks.values())
  proof if count_choices(meeting, held) <= promised_choices {
    best_deal_is_best_proposal(meeting, held, tasks.keys(), tasks.values(), readers, proposed)
  }

  proposed
}

// A held item is a task with one reader, so that its words count toward their load. An item that
// nobody may check isn't a task at all.
pub fn tasks_for(meeting: Meeting, checkers: Checkers, held: Held) -> Map<ItemId, Task> {
  claim are_tasks_for(meeting, held, result.keys(), result.values())

  everyone = meeting.councillors.keys()
  var tasks = Map<ItemId, Task>()
  for at, id in meeting.items.keys() {
    invariant tasks.keys()
      == meeting.items.keys()[..at].filter(done => can_be_checked(meeting, done))
    invariant every done, task in tasks { is_task_for(meeting, held, done, task) }

    prove not tasks.has(id)
    if task_for(meeting, checkers, held, id, everyone) is some(task) { tasks[id] = task }
  }

  tasks
}

fn task_for(
  meeting: Meeting,
  checkers: Checkers,
  held: Held,
  id: ItemId,
  everyone: [CouncillorId],
) -> Task? {
  proved require everyone == meeting.councillors.keys()
  claim (result is not none) == can_be_checked(meeting, id)
  claim if result is some(task) { is_task_for(meeting, held, id, task) }

  checker = checkers.get(id) else :nobody
  var candidates = eligible(meeting, id)
  if held.get(id)?.who() is some(who) and candidates.has(who) { candidates = [who] }
  prove if candidates.size > 1 { candidates[0] != candidates[1] }
  prove (candidates.size > 1) == has_choice(meeting, held, id)
  if candidates.is_empty() { return none }
  prove every who in candidates { everyone.has(who) }
  Task {
    words: meeting.items[id].words,
    readers: candidates.map(who => everyone.find(who) else panic("a candidate isn't a councillor")),
    holder: everyone.find_where(who => checker.who() == who),
  }
}
