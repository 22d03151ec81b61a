part of sharing

// Why the most even deal of a meeting's tasks is the most even sharing of its items.

spec fn is_task_for(meeting: Meeting, held: Held, id: ItemId, task: Task) -> Bool {
  meeting.items.get(id)?.words == task.words
    and (task.readers.size > 1) == has_choice(meeting, held, id)
    and every reader: Int {
      task.readers.has(reader)
        == (meeting.councillors.keys().get(reader) is some(who)
          and may_take(meeting, held, who, id))
    }
}

spec fn can_be_checked(meeting: Meeting, id: ItemId) -> Bool {
  any who: CouncillorId { may_check(meeting, who, id) }
}

spec fn are_tasks_for(meeting: Meeting, held: Held, ids: [ItemId], tasks: [Task]) -> Bool {
  ids == meeting.items.keys().filter(id => can_be_checked(meeting, id))
    and tasks.size == ids.size
    and every at, id in ids { is_task_for(meeting, held, id, tasks[at]) }
}

// The deal and the checkers give each item to the same councillor.
spec fn agree(meeting: Meeting, ids: [ItemId], readers: [Int], checkers: Checkers) -> Bool {
  readers.size == ids.size and every at, id in ids {
    meeting.councillors.keys().get(readers[at]) is some(who) and holder(checkers, id) == who
  }
}

pub proof fn counts_agree(meeting: Meeting, held: Held, ids: [ItemId], tasks: [Task]) {
  require are_tasks_for(meeting, held, ids, tasks)
  claim balance.choices(tasks).size == count_choices(meeting, held)

  prove every count in 0..=ids.size {
    range_list(0, count).count(at => tasks[at].readers.size > 1)
      == ids[..count].count(id => has_choice(meeting, held, id))
  }

  prove ids.count(id => has_choice(meeting, held, id)) == count_choices(meeting, held)
}

proof fn sums_agree(
  meeting: Meeting,
  held: Held,
  ids: [ItemId],
  tasks: [Task],
  readers: [Int],
  checkers: Checkers,
) {
  require are_tasks_for(meeting, held, ids, tasks) and agree(meeting, ids, readers, checkers)
  require is_permitted(meeting, held, checkers)

  spec everyone = meeting.councillors.keys()
  claim unevenness(meeting, checkers) == balance.unevenness(tasks, everyone.size, readers)

  prove every reader in 0..everyone.size {
    reading(meeting, checkers, everyone[reader]) == words_dealt(tasks, readers, reader)
  } by {
    readings_agree(meeting, held, ids, tasks, readers, checkers, reader, everyone[reader])
  }
}

proof fn readings_agree(
  meeting: Meeting,
  held: Held,
  ids: [ItemId],
  tasks: [Task],
  readers: [Int],
  checkers: Checkers,
  reader: Int,
  who: CouncillorId,
) {
  require are_tasks_for(meeting, held, ids, tasks) and agree(meeting, ids, readers, checkers)
  require is_permitted(meeting, held, checkers) and meeting.councillors.keys().get(reader) == who
  claim reading(meeting, checkers, who) == words_dealt(tasks, readers, reader)

  sum_by_position(
    ids,
    id => words_for(meeting, checkers, who, id),
    at => words_if(tasks, at, readers.get(at) == reader),
  )
}

proof fn sum_by_position<T: Exact>(all: [T], by_item: fn(T) -> Int, by_position: fn(Int) -> Int) {
  require every at, item in all { by_item(item) == by_position(at) }
  claim all.sum(by_item) == range_list(0, all.size).sum(by_position)
}

proof fn best_deal_is_best(
  meeting: Meeting,
  held: Held,
  ids: [ItemId],
  tasks: [Task],
  readers: [Int],
  checkers: Checkers,
  other: Checkers,
) {
  spec everyone = meeting.councillors.keys()

  require are_tasks_for(meeting, held, ids, tasks)
    and balance.is_most_even(tasks, everyone.size, readers)
  require is_permitted(meeting, held, checkers) and is_permitted(meeting, held, other)
  require every at, id in ids {
    if readers.get(at) is some(reader)
        and everyone.get(reader) is some(who)
        and may_take(meeting, held, who, id) {
      holder(checkers, id) == who
    }
  }

  claim unevenness(meeting, checkers) <= unevenness(meeting, other)

  rival = ids.map(id => place_of(meeting, holder(other, id)))
  prove every id in ids {
    holder(other, id) is some(who) and may_take(meeting, held, who, id) and everyone.has(who)
  }

  // The other sharing is a deal of the same tasks.
  prove is_deal(tasks, everyone.size, rival)

  // So the best deal is at least as even.
  prove balance.is_as_even(tasks, everyone.size, readers, rival)
  sums_agree(meeting, held, ids, tasks, rival, other)
  sums_agree(meeting, held, ids, tasks, readers, checkers)
}

spec fn place_of(meeting: Meeting, who: CouncillorId?) -> Int {
  meeting.councillors.keys().find_where(it => who == it) else -1
}

// Checkers who follow the proposal wherever they may are as even as can be.
spec fn is_best_proposal(
  meeting: Meeting,
  held: Held,
  proposed: Map<ItemId, CouncillorId>,
) -> Bool {
  every checkers: Checkers {
    every other: Checkers { does_no_worse(meeting, held, proposed, checkers, other) }
  }
}

spec fn does_no_worse(
  meeting: Meeting,
  held: Held,
  proposed: Map<ItemId, CouncillorId>,
  checkers: Checkers,
  other: Checkers,
) -> Bool {
  not follows(meeting, held, proposed, checkers)
    or not is_permitted(meeting, held, other)
    or unevenness(meeting, checkers) <= unevenness(meeting, other)
}

spec fn follows(
  meeting: Meeting,
  held: Held,
  proposed: Map<ItemId, CouncillorId>,
  checkers: Checkers,
) -> Bool {
  is_permitted(meeting, held, checkers) and every id, who in proposed {
    if may_take(meeting, held, who, id) { holder(checkers, id) == who }
  }
}

proof fn best_deal_is_best_proposal(
  meeting: Meeting,
  held: Held,
  ids: [ItemId],
  tasks: [Task],
  readers: [Int],
  proposed: Map<ItemId, CouncillorId>,
) {
  spec everyone = meeting.councillors.keys()

  require are_tasks_for(meeting, held, ids, tasks)
    and balance.is_most_even(tasks, everyone.size, readers)
  require every at, id in ids {
    readers.get(at) is some(reader) and proposed.get(id) == everyone.get(reader)
  }

  claim is_best_proposal(meeting, held, proposed)

  prove every checkers: Checkers {
    every other: Checkers { does_no_worse(meeting, held, proposed, checkers, other) }
  } by {
    if follows(meeting, held, proposed, checkers) and is_permitted(meeting, held, other) {
      best_deal_is_best(meeting, held, ids, tasks, readers, checkers, other)
    }
  }
}

pub proof fn leaves_the_same_choices(meeting: Meeting, before: Held, after: Held) {
  require every id: ItemId {
    every who: CouncillorId {
      if may_check(meeting, who, id) { (holder(before, id) == who) == (holder(after, id) == who) }
    }
  }

  claim count_choices(meeting, before) == count_choices(meeting, after)
  claim every checkers: Checkers {
    is_most_even(meeting, before, checkers) == is_most_even(meeting, after, checkers)
  }
}

pub proof fn ignores_order(meeting: Meeting, held: Held, one: Checkers, other: Checkers) {
  require one == other
  claim is_most_even(meeting, held, one) == is_most_even(meeting, held, other)

  prove every who: CouncillorId { reading(meeting, one, who) == reading(meeting, other, who) } by {
    prove every id: ItemId {
      words_for(meeting, one, who, id) == words_for(meeting, other, who, id)
    }
  }
}

// The two have the same reading to do, and the same people may do it.
pub spec fn are_alike(before: Meeting, after: Meeting) -> Bool {
  every id: ItemId {
    before.items.get(id)?.words == after.items.get(id)?.words
      and every who: CouncillorId { may_check(before, who, id) == may_check(after, who, id) }
  }
}

// This is why some corrections need no new sharing.
pub proof fn stays_as_even(before: Meeting, after: Meeting, held: Held, checkers: Checkers) {
  require are_alike(before, after)
  require every id, _ in before.items {
    checkers.get(id) is some(checker) and is_proper(before, id, checker)
  }

  require every id, checker in held { checkers.get(id) == checker }
  claim count_choices(before, held) == count_choices(after, held)
  claim if is_most_even(before, held, checkers) { is_most_even(after, held, checkers) }

  prove every id: ItemId { before.items.has(id) == after.items.has(id) }
  prove every id: ItemId {
    before.items.keys().count_of(id) == after.items.keys().count_of(id)
  } by {
    has_a_key_once(before.items, id)
    has_a_key_once(after.items, id)
  }

  prove is_permutation(before.items.keys(), after.items.keys())
  prove every id: ItemId {
    every who: CouncillorId {
      may_take(before, held, who, id) == may_take(after, held, who, id)
    }
  }

  prove every id: ItemId { has_choice(before, held, id) == has_choice(after, held, id) }

  prove is_permitted(after, held, checkers)
  prove every other: Checkers {
    if is_permitted(after, held, other) {
      is_permitted(before, held, other) and unevenness(before, other) == unevenness(after, other)
    }
  } by {
    prove is_permitted(before, held, other)
    sums_stay(before, after, held, other)
  }
}

proof fn sums_stay(before: Meeting, after: Meeting, held: Held, checkers: Checkers) {
  require are_alike(before, after) and is_permutation(before.items.keys(), after.items.keys())
  require is_permitted(before, held, checkers)
  claim unevenness(before, checkers) == unevenness(after, checkers)

  prove every who: CouncillorId {
    reading(before, checkers, who) == reading(after, checkers, who)
  } by {
    prove every id: ItemId {
      words_for(before, checkers, who, id) == words_for(after, checkers, who, id)
    }

    permutation_sum(
      before.items.keys(),
      after.items.keys(),
      id => words_for(before, checkers, who, id),
    )
  }

  // Someone who's in only one of the meetings has nothing to read.
  prove every who: CouncillorId {
    if not (before.councillors.has(who) and after.councillors.has(who)) {
      square(reading(before, checkers, who)) == 0
    }
  } by {
    prove every id in before.items.keys() { words_for(before, checkers, who, id) == 0 }
    prove reading(before, checkers, who) == 0
  }

  stayers = before.councillors.keys().filter(who => after.councillors.has(who))
  veterans = after.councillors.keys().filter(who => before.councillors.has(who))
  prove every who: CouncillorId { stayers.count_of(who) == veterans.count_of(who) } by {
    has_a_key_once(before.councillors, who)
    has_a_key_once(after.councillors, who)
  }

  prove is_permutation(stayers, veterans)
  filter_sum(
    before.councillors.keys(),
    who => after.councillors.has(who),
    who => square(reading(before, checkers, who)),
  )
  filter_sum(
    after.councillors.keys(),
    who => before.councillors.has(who),
    who => square(reading(before, checkers, who)),
  )
  permutation_sum(stayers, veterans, who => square(reading(before, checkers, who)))
}

proof fn has_a_key_once<K: Key + Copy, V>(map: Map<K, V>, key: K) {
  claim map.keys().count_of(key) == if map.has(key) { 1 } else { 0 }
}
