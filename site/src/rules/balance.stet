// Deals any number of tasks out as evenly as it can. The same tasks always get the same deal.
import random
import ./exact { Task, is_deal, square, words_dealt, words_if }

part balance_proof

// README.md promises the most even sharing while at most this many items have a choice of checker.
// The claims use this, and the code uses `exact.max_tasks`. If they were one constant, lowering it
// to speed up the search would weaken the promise, and every proof would still pass.
pub const promised_choices = 14

const pool_rounds = 1_500
const pool_size = 8

// Whether `deal` is sure to find the most even deal that there is.
pub fn is_exact(tasks: [Task]) -> Bool { with_a_choice(tasks).size <= exact.max_tasks }

// Returns the reader of each task. Every task has to have at least one who may take it.
pub fn deal(tasks: [Task], reader_count: Size) -> List<Int> {
  claim if choices(tasks).size <= promised_choices { is_most_even(tasks, reader_count, result) }

  var hands = quick_deal(tasks, reader_count)
  var everyone = positions(reader_count), movable = with_a_choice(tasks)
  if is_exact(tasks) {
    hands.redeal(movable, everyone)
    return hands.readers
  }

  // There are too many to deal at once, so a few readers at a time pool some tasks and redeal them.
  var generator = random.new(1)
  for _ in 0..pool_rounds {
    generator.shuffle(edit everyone)
    generator.shuffle(edit movable)
    hands.redeal_a_pool(movable, everyone)
  }

  hands.readers
}

fn positions(count: Size) -> List<Int> {
  claim result == range_list(0, count)

  List.filled_by(count, at => at)
}

fn with_a_choice(tasks: [Task]) -> List<Int> {
  claim result == choices(tasks)

  positions(tasks.size).filter(at => tasks[at].readers.size > 1)
}

// `readers` has the reader of each task, and `loads` has the words that each reader holds.
type Hands { tasks: [Task], readers: List<Int>, loads: List<Int> }

spec fn Hands.add_up(self) -> Bool {
  @readers.size == @tasks.size
    and (every at, task in @tasks { task.readers.has(@readers[at]) })
    and every reader, load in @loads { load == words_dealt(@tasks, @readers, reader) }
}

// Leaves each task with its holder if they may keep it, so that a redeal is never less even than
// what it replaces. The rest go, longest first, to whoever has least so far.
fn quick_deal(tasks: [Task], reader_count: Size) -> Hands {
  claim result.tasks == tasks and result.loads.size == reader_count and result.add_up()

  var readers = List.filled(tasks.size, 0), loads = List.filled(reader_count, 0)
  longest_first = positions(tasks.size).sorted_by(it => -tasks[it].words)
  for count, at in longest_first {
    invariant every done in longest_first[..count] { tasks[done].readers.has(readers[done]) }
    invariant every each, load in loads {
      load == pooled_words(tasks, longest_first[..count], readers, each)
    }

    prove not longest_first[..count].has(at)
    spec before = readers
    task = tasks[at]
    reader =
      task.readers.min_by(it => (task.holder != it, loads[it])) else panic("a task has no readers")
    readers[at] = reader
    loads[reader] += task.words
    prove every each in 0..reader_count {
      pooled_words(tasks, longest_first[..count], readers, each)
        == pooled_words(tasks, longest_first[..count], before, each)
    }
  }

  Hands { tasks, readers, loads }
}

// Readers join in the order given until the pool is full, and none puts in more than half of it.
fn Hands.redeal_a_pool(edit self, movable: [Int], in_order: [Int]) {
  var pool = List<Int>(), group = List<Int>()
  for reader in in_order {
    var held = movable.filter(at => @readers[at] == reader)
    held.truncate(min(pool_size / 2, pool_size - pool.size))
    pool.append(held)
    group.push(reader)
    if pool.size == pool_size { break }
  }

  @redeal(pool, group)
}

// Takes back the tasks in `pool`, and deals them as evenly as can be among `group`, which has to
// include everyone who gave one up.
fn Hands.redeal(edit self, pool: [Int], group: [Int]) {
  // This is how `deal` calls it when the search is exhaustive.
  spec is_all =
    (old self).add_up() and pool == choices(old @tasks) and group == range_list(0, old @loads.size)
  claim @tasks == old @tasks
  claim if is_all { is_most_even(@tasks, group.size, @readers) }

  for place, at in pool {
    invariant every reader, load in @loads {
      load == (old @loads)[reader] - pooled_words(@tasks, pool[..place], @readers, reader)
    }

    @loads[@readers[at]] -= @tasks[at].words
  }

  pooled = pool.map(at => within(group, @tasks[at]))
  kept = group.map(reader => @loads[reader])
  prove if is_all {
    every reader in 0..kept.size { kept[reader] == fixed_words(@tasks, reader) }
  } by {
    prove every reader in 0..kept.size { kept[reader] == fixed_words(@tasks, reader) } by {
      splits_a_load(@tasks, @readers, reader)
    }
  }

  dealt = exact.most_even(pooled, kept)
  for place, at in pool {
    invariant if is_all {
      every done in 0..place { @readers.get(pool[done]) == dealt[done] }
    }

    @readers[at] = group[dealt[place]]
    @loads[@readers[at]] += @tasks[at].words
  }

  prove every other: [Int] {
    if is_all and is_deal(@tasks, group.size, other) {
      is_as_even(@tasks, group.size, @readers, other)
    }
  } by {
    best_part_is_best(@tasks, pooled, kept, @readers, dealt, other)
  }
}

// The same task, with each reader numbered by their place in `group`.
fn within(group: [Int], task: Task) -> Task {
  claim if group == range_list(0, group.size) { is_alike(result, task, group.size) }

  Task {
    words: task.words,
    readers: task.readers.filter_map(reader => group.find(reader)),
    holder: group.find_where(reader => task.holder == reader),
  }
}
