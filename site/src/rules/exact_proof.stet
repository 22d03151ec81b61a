part of exact

// Why no deal is more even than the one that `most_even` finds.
//
// The search keeps a table of costs after each reader. Any deal costs at least what the last table
// says, and the deal that's traced back through the tables costs no more.

// `deal` has the reader of each task.
pub spec fn is_deal(tasks: [Task], reader_count: Int, deal: [Int]) -> Bool {
  deal.size == tasks.size and every at in 0..tasks.size {
    0 <= deal[at] < reader_count and tasks[at].readers.has(deal[at])
  }
}

pub spec fn words_if(tasks: [Task], at: Int, counts: Bool) -> Int {
  if counts and 0 <= at < tasks.size { tasks[at].words } else { 0 }
}

pub spec fn words_dealt(tasks: [Task], deal: [Int], reader: Int) -> Int {
  range_list(0, tasks.size).sum(at => words_if(tasks, at, deal.get(at) == reader))
}

pub spec fn square(n: Int) -> Int {
  opaque
  n * n
}

// The unevenness among the first `count` readers, who hold `loads` already.
pub spec fn unevenness(tasks: [Task], loads: [Int], deal: [Int], count: Int) -> Int {
  require count <= loads.size

  range_list(0, count).sum(reader => square(loads[reader] + words_dealt(tasks, deal, reader)))
}

spec fn has(set: TaskSet, at: Int) -> Bool { 0 <= at < 16 and (set >> at) & 1 == 1 }

spec fn words_in(tasks: [Task], set: TaskSet) -> Int {
  range_list(0, tasks.size).sum(at => words_if(tasks, at, has(set, at)))
}

spec fn is_within(part: TaskSet, whole: TaskSet) -> Bool { part & ~whole == 0 }

spec fn look_up(table: [Int], set: TaskSet) -> Int { table.get(set) else impossible }

// The table has a way to deal these two sets that's as cheap as giving `share` to the new reader.
spec fn has_tried(
  before: [Int],
  after: [Int],
  costs: [Int],
  taken: TaskSet,
  share: TaskSet,
) -> Bool {
  0 <= look_up(after, taken | share) <= look_up(before, taken) + look_up(costs, share)
}

spec fn has_tried_all(
  before: [Int],
  after: [Int],
  costs: [Int],
  open: TaskSet,
  limit: Int,
) -> Bool {
  every taken: TaskSet {
    every share: TaskSet {
      if taken < limit and look_up(before, taken) >= 0 and is_within(share, open & ~taken) {
        has_tried(before, after, costs, taken, share)
      }
    }
  }
}

// Each cost in the table is that of the share that's recorded for it.
spec fn is_attained(
  before: [Int],
  after: [Int],
  costs: [Int],
  open: TaskSet,
  shares: [TaskSet],
) -> Bool {
  shares.size == after.size and every set: TaskSet {
    if set < shares.size {
      share = shares[set]
      is_within(share, set & open)
        and (after[set] == impossible
          or (look_up(before, set ^ share) >= 0
            and after[set] == look_up(before, set ^ share) + look_up(costs, share)))
    }
  }
}

proof fn words_with_last(tasks: [Task], set: TaskSet, last: Int) {
  require 0 <= last < tasks.size <= max_tasks and 1 << last <= set < 2 << last

  spec rest = TaskSet(set - (1 << last))
  claim words_in(tasks, set) == words_in(tasks, rest) + tasks[last].words

  prove every at in 0..16 { has(set, at) == (has(rest, at) or at == last) }
  sum_differs_at(
    range_list(0, tasks.size),
    last,
    at => words_if(tasks, at, has(set, at)),
    at => words_if(tasks, at, has(rest, at)),
  )
}

spec fn may_take(tasks: [Task], reader: Int, share: TaskSet) -> Bool {
  every at in 0..16 {
    if has(share, at) { at < tasks.size and tasks[at].readers.has(reader) }
  }
}

// A share's cost, apart from the tasks that change hands.
spec fn weight(tasks: [Task], load: Int, share: TaskSet) -> Int {
  square(load + words_in(tasks, share)) * (max_tasks + 1)
}

// What adding one reader does to the table.
spec fn is_round(
  tasks: [Task],
  reader: Int,
  load: Int,
  before: [Int],
  after: [Int],
  shares: [TaskSet],
) -> Bool {
  opaque
  (every taken: TaskSet {
    every share: TaskSet {
      if look_up(before, taken) >= 0 and taken & share == 0 and may_take(tasks, reader, share) {
        0
          <= look_up(after, taken | share)
          <= look_up(before, taken) + weight(tasks, load, share) + share.count_ones()
      }
    }
  })
    and every set: TaskSet {
      if look_up(after, set) >= 0 {
        shares.get(set) is some(share)
          and is_within(share, set)
          and may_take(tasks, reader, share)
          and 0 <= look_up(before, set ^ share) <= look_up(after, set) - weight(tasks, load, share)
      }
    }
}

spec fn are_rounds(
  tasks: [Task],
  loads: [Int],
  tables: [List<Int>],
  shares: [List<TaskSet>],
) -> Bool {
  tasks.size <= max_tasks
    and shares.size <= loads.size
    and tables.size == shares.size + 1
    and (every set: TaskSet {
      look_up(tables[0], set) == if set == 0 { 0 } else { impossible }
    })
    and every reader in 0..shares.size {
      is_round(tasks, reader, loads[reader], tables[reader], tables[reader + 1], shares[reader])
    }
}

// Which of a deal's first `count` tasks go to readers below `limit`.
spec fn held_below(deal: [Int], limit: Int, count: Int) -> TaskSet {
  require 0 <= count <= min(deal.size, max_tasks)
  claim every at in 0..16 { has(result, at) == (at < count and deal[at] < limit) }

  if count == 0 { return 0 }
  rest = held_below(deal, limit, count - 1)
  if deal[count - 1] < limit { rest | (TaskSet(1) << (count - 1)) } else { rest }
}

proof fn no_deal_costs_less(
  tasks: [Task],
  loads: [Int],
  tables: [List<Int>],
  shares: [List<TaskSet>],
  deal: [Int],
  count: Int,
) {
  require are_rounds(tasks, loads, tables, shares) and 0 <= count <= shares.size
  require is_deal(tasks, loads.size, deal)

  spec held = held_below(deal, count, tasks.size)
  claim 0
    <= look_up(tables[count], held)
    <= unevenness(tasks, loads, deal, count) * (max_tasks + 1) + held.count_ones()

  if count > 0 {
    reader = count - 1
    no_deal_costs_less(tasks, loads, tables, shares, deal, reader)
    taken = held_below(deal, reader, tasks.size)
    share = held & ~taken

    // This reader's share is what the earlier readers left.
    prove every at in 0..16 { has(share, at) == (has(held, at) and not has(taken, at)) }
    prove taken | share == held and taken & share == 0
    prove held.count_ones() == taken.count_ones() + share.count_ones()
    prove words_in(tasks, share) == words_dealt(tasks, deal, reader)
    prove may_take(tasks, reader, share)
    prove 0
      <= look_up(tables[count], taken | share)
      <= look_up(tables[reader], taken) + weight(tasks, loads[reader], share) + share.count_ones()
  }
}

// What's left of `all` once the readers from `reader` on have taken their shares.
spec fn left_for(shares: [List<TaskSet>], all: TaskSet, reader: Int) -> TaskSet {
  decreases shares.size - reader

  if not (0 <= reader < shares.size) { return all }
  left = left_for(shares, all, reader + 1)
  left ^ (shares[reader].get(left) else 0)
}

// The deal gives each reader from `from` on their share. It says nothing yet about what's left.
spec fn is_traced(shares: [List<TaskSet>], all: TaskSet, deal: [Int], from: Int) -> Bool {
  every at in 0..deal.size {
    every reader in from..=shares.size {
      has(left_for(shares, all, reader), at)
        == (has(left_for(shares, all, from), at) or deal[at] < reader)
    }
  }
}

proof fn nothing_is_left(
  tasks: [Task],
  loads: [Int],
  tables: [List<Int>],
  shares: [List<TaskSet>],
  all: TaskSet,
  count: Int,
) {
  require are_rounds(tasks, loads, tables, shares) and 0 <= count <= shares.size
  require look_up(tables[count], left_for(shares, all, count)) >= 0
  claim left_for(shares, all, 0) == 0

  if count > 0 {
    reader = count - 1
    nothing_is_left(tasks, loads, tables, shares, all, reader)
  }
}

proof fn traced_deal_costs_no_more(
  tasks: [Task],
  loads: [Int],
  tables: [List<Int>],
  shares: [List<TaskSet>],
  all: TaskSet,
  deal: [Int],
  count: Int,
) {
  require are_rounds(tasks, loads, tables, shares) and 0 <= count <= shares.size
  require deal.size == tasks.size
    and is_traced(shares, all, deal, 0)
    and left_for(shares, all, 0) == 0

  spec left = left_for(shares, all, count)

  require look_up(tables[count], left) >= 0

  claim unevenness(tasks, loads, deal, count) * (max_tasks + 1) <= look_up(tables[count], left)
  claim every at in 0..tasks.size {
    if deal[at] < count { deal[at] >= 0 and tasks[at].readers.has(deal[at]) }
  }

  prove every at in 0..tasks.size { has(left, at) == (deal[at] < count) }
  if count > 0 {
    reader = count - 1
    prove is_round(tasks, reader, loads[reader], tables[reader], tables[count], shares[reader])
    share = shares[reader][left]
    prove left_for(shares, all, reader) == left ^ share
      and is_within(share, left)
      and may_take(tasks, reader, share)
    traced_deal_costs_no_more(tasks, loads, tables, shares, all, deal, reader)
    prove every at in 0..16 {
      has(share, at) == (has(left, at) and not has(left ^ share, at))
    }

    prove every at in 0..tasks.size { has(left ^ share, at) == (deal[at] < reader) }
    prove every at in 0..tasks.size { has(share, at) == (deal[at] == reader) }
    prove words_in(tasks, share) == words_dealt(tasks, deal, reader)
  }
}

proof fn traced_deal_is_best(
  tasks: [Task],
  loads: [Int],
  tables: [List<Int>],
  shares: [List<TaskSet>],
  all: TaskSet,
  deal: [Int],
  other: [Int],
) {
  require are_rounds(tasks, loads, tables, shares) and shares.size == loads.size
  require all == (1 << tasks.size) - 1
    and deal.size == tasks.size
    and is_traced(shares, all, deal, 0)
  require is_deal(tasks, loads.size, other)
  claim is_as_even(tasks, loads, deal, other)

  no_deal_costs_less(tasks, loads, tables, shares, other, loads.size)
  prove every at in 0..16 { has(all, at) == (at < tasks.size) }
  prove every at in 0..16 {
    has(all, at) == has(held_below(other, loads.size, tasks.size), at)
  }

  prove held_below(other, loads.size, tasks.size) == all and all.count_ones() <= max_tasks
  nothing_is_left(tasks, loads, tables, shares, all, loads.size)
  traced_deal_costs_no_more(tasks, loads, tables, shares, all, deal, loads.size)
}

pub spec fn is_as_even(tasks: [Task], loads: [Int], deal: [Int], other: [Int]) -> Bool {
  is_deal(tasks, loads.size, deal)
    and unevenness(tasks, loads, deal, loads.size) <= unevenness(tasks, loads, other, loads.size)
}

spec fn are_parts(shares: [TaskSet]) -> Bool {
  every set: TaskSet {
    if set < shares.size { is_within(shares[set], set) }
  }
}

proof fn makes_a_round(
  tasks: [Task],
  reader: Int,
  load: Int,
  before: [Int],
  after: [Int],
  shares: [TaskSet],
  costs: [Int],
  open: TaskSet,
) {
  require tasks.size <= max_tasks and costs.size == 1 << tasks.size
  require every share: TaskSet {
    if share < costs.size {
      0 <= costs[share] - weight(tasks, load, share) <= share.count_ones()
    }
  }

  require every at in 0..16 {
    has(open, at) == (at < tasks.size and tasks[at].readers.has(reader))
  }

  require has_tried_all(before, after, costs, open, before.size)
    and is_attained(before, after, costs, open, shares)
  claim is_round(tasks, reader, load, before, after, shares) and are_parts(shares)

  prove every share: TaskSet { may_take(tasks, reader, share) == is_within(share, open) } by {
    within_by_bits(share, open)
  }

  prove open < costs.size
  prove every share: TaskSet {
    if is_within(share, open) { share <= open }
  }
}

proof fn within_by_bits(part: TaskSet, whole: TaskSet) {
  claim is_within(part, whole) == every at in 0..16 {
    if has(part, at) { has(whole, at) }
  }
}
