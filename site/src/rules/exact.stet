// Finds the most even way to deal a few tasks out to readers.
//
// A deal's unevenness is the sum of the squares of the readers' loads. The total is fixed, so the
// deal with the least unevenness is the one whose loads vary least. Of several that are as even,
// the best is the one in which the fewest tasks change hands.

part exact_proof

// The work triples with each task, and this many take a fraction of a second. It's kept apart from
// `balance.promised_choices`, which says why.
pub const max_tasks = 14

// Readers are numbered from 0. `readers` has those who may take the task, and `holder` is whoever
// had it before this deal.
pub data Task { words: Int, readers: List<Int>, holder: Int? = none }

// A set of tasks has a bit for each, and so can be used as an index.
type TaskSet = u16

const impossible = -1

// Returns the reader of each task. `loads` has the words that each reader holds already.
//
// It adds one reader at a time, and keeps the least cost with which the readers so far could
// take each set of tasks between them.
pub fn most_even(tasks: [Task], loads: [Int]) -> List<Int> {
  require tasks.size <= max_tasks
  claim result.size == tasks.size
  claim every other: [Int] {
    if is_deal(tasks, loads.size, other) { is_as_even(tasks, loads, result, other) }
  }

  words = words_in_each_set(tasks)
  var least = List.filled(words.size, impossible), shares = List<List<TaskSet>>()
  least[0] = 0
  spec var tables: [List<Int>] = [least]
  for reader, load in loads {
    // Each table so far comes from the one before it, by adding one reader.
    invariant shares.size == reader and are_rounds(tasks, loads, tables, shares)
    invariant least == tables[reader]
      and least.size == words.size
      and least.all(it => it >= impossible)

    unfamiliar = set_where(tasks, task => task.holder != reader)
    costs = List.filled_by(words.size, share => {
      cost(load + words[share], (TaskSet(share) & unfamiliar).count_ones())
    })

    prove every share: TaskSet {
      if share < costs.size {
        0 <= costs[share] - weight(tasks, load, share) <= share.count_ones()
      }
    }

    open = set_where(tasks, task => task.readers.has(reader))
    shares.push(add_reader(edit least, open, costs))
    proof makes_a_round(tasks, reader, load, tables[reader], least, shares[reader], costs, open)
    spec tables += [least]
  }

  all = TaskSet(words.size - 1)
  readers = trace_back(shares, all, tasks.size)
  prove every other: [Int] {
    if is_deal(tasks, loads.size, other) { is_as_even(tasks, loads, readers, other) }
  } by {
    traced_deal_is_best(tasks, loads, tables, shares, all, readers, other)
  }

  readers
}

// The last reader takes their share of all the tasks, the one before their share of the rest, and
// so on.
fn trace_back(shares: [List<TaskSet>], all: TaskSet, task_count: Size) -> List<Int> {
  proved require task_count <= max_tasks and every each in shares { are_parts(each) }
  proved require every at in 0..task_count { has(all, at) }
  claim result.size == task_count and is_traced(shares, all, result, 0)

  var readers = List.filled(task_count, 0), left = all
  for reader in reverse 0..shares.size {
    invariant left == left_for(shares, all, reader) and is_traced(shares, all, readers, reader)

    share = shares[reader][left]
    left ^= share
    for at in 0..task_count {
      if (share >> at) & 1 == 1 { readers[at] = reader }
    }
  }

  readers
}

// The smallest gain in evenness outweighs moving every task.
fn cost(load: Int, tasks_moved: Int) -> Int { load * load * (max_tasks + 1) + tasks_moved }

// Brings `least` up to date, and returns the new reader's share of each set.
fn add_reader(edit least: List<Int>, open: TaskSet, costs: [Int]) -> List<TaskSet> {
  proved require least.size <= 1 << max_tasks
  proved require least.all(it => it >= impossible) and costs.all(it => it >= 0)
  claim least.size == costs.size and least.all(it => it >= impossible)
  claim has_tried_all(old least, least, costs, open, (old least).size)
  claim is_attained(old least, least, costs, open, result)

  before = replace(edit least, List.filled(costs.size, impossible))
  var shares = List.filled(costs.size, TaskSet(0))
  for taken, so_far in before {
    // Every share has been tried with each of the earlier sets, and no cost is made up.
    invariant has_tried_all(before, least, costs, open, taken)
    invariant is_attained(before, least, costs, open, shares)

    if so_far == impossible { continue }
    free = open & ~TaskSet(taken)
    var share = free
    loop {
      invariant least.size == costs.size and least.all(it => it >= impossible)
      invariant is_within(share, free)
      invariant is_attained(before, least, costs, open, shares)
      invariant every done: TaskSet {
        if is_within(done, free) and done > share {
          has_tried(before, least, costs, TaskSet(taken), done)
        }
      }

      (both, total) = (TaskSet(taken) | share, so_far + costs[share])
      if least[both] == impossible or total < least[both] {
        least[both] = total
        shares[both] = share
      }

      if share == 0 { break }
      share = (share - 1) & free  // This steps down through every subset of `free`.
    }
  }

  shares
}

fn words_in_each_set(tasks: [Task]) -> List<Int> {
  proved require tasks.size <= max_tasks
  claim result.size == 1 << tasks.size
  claim every set: TaskSet {
    if set < result.size { result[set] == words_in(tasks, set) }
  }

  var words: List<Int> = [0]
  for at, task in tasks {
    invariant words.size == 1 << at
    invariant every set: TaskSet {
      if set < words.size { words[set] == words_in(tasks, set) }
    }

    prove every set: TaskSet {
      if 1 << at <= set < 2 << at {
        words_in(tasks, set) == words_in(tasks, TaskSet(set - (1 << at))) + task.words
      }
    } by {
      if 1 << at <= set < 2 << at { words_with_last(tasks, set, at) }
    }

    words.append(words.map(without => without + task.words))
  }

  words
}

fn set_where(tasks: [Task], is_wanted: pure fn(Task) -> Bool) -> TaskSet {
  proved require tasks.size <= max_tasks
  claim every at in 0..16 {
    has(result, at) == (at < tasks.size and is_wanted(tasks[at]))
  }

  var set = TaskSet(0)
  for at, task in tasks {
    if is_wanted(task) { set |= TaskSet(1) << at }
  }

  set
}
