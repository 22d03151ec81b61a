part of balance

// Why it's enough to search among the tasks that have a choice: the others add the same words to
// the same readers in every deal.

pub spec fn unevenness(tasks: [Task], reader_count: Int, readers: [Int]) -> Int {
  range_list(0, reader_count).sum(reader => square(words_dealt(tasks, readers, reader)))
}

pub spec fn is_most_even(tasks: [Task], reader_count: Int, readers: [Int]) -> Bool {
  every other: [Int] {
    if is_deal(tasks, reader_count, other) { is_as_even(tasks, reader_count, readers, other) }
  }
}

pub spec fn is_as_even(tasks: [Task], reader_count: Int, readers: [Int], other: [Int]) -> Bool {
  is_deal(tasks, reader_count, readers)
    and unevenness(tasks, reader_count, readers) <= unevenness(tasks, reader_count, other)
}

pub spec fn choices(tasks: [Task]) -> [Int] {
  claim every at in result { 0 <= at < tasks.size }
  claim every later in 0..result.size {
    every earlier in 0..later { result[earlier] < result[later] }
  }

  range_list(0, tasks.size).filter(at => tasks[at].readers.size > 1)
}

spec fn fixed_words(tasks: [Task], reader: Int) -> Int {
  range_list(0, tasks.size)
    .sum(at => words_if(tasks, at, tasks[at].readers.size <= 1 and tasks[at].readers.has(reader)))
}

spec fn pooled_words(tasks: [Task], pool: [Int], readers: [Int], reader: Int) -> Int {
  pool.sum(at => words_if(tasks, at, readers.get(at) == reader))
}

proof fn splits_a_load(tasks: [Task], readers: [Int], reader: Int) {
  require readers.size == tasks.size and every at, task in tasks { task.readers.has(readers[at]) }
  claim words_dealt(tasks, readers, reader)
    == fixed_words(tasks, reader) + pooled_words(tasks, choices(tasks), readers, reader)

  prove every at in 0..tasks.size {
    if tasks[at].readers.size <= 1 { tasks[at].readers.has(reader) == (readers[at] == reader) }
  }
}

// What the search is given: the tasks that have a choice, and each reader's words from the others.
spec fn is_pooled(tasks: [Task], pooled: [Task], loads: [Int]) -> Bool {
  pooled.size == choices(tasks).size
    and (every reader in 0..loads.size { loads[reader] == fixed_words(tasks, reader) })
    and every place, at in choices(tasks) { is_alike(pooled[place], tasks[at], loads.size) }
}

spec fn is_alike(one: Task, other: Task, reader_count: Int) -> Bool {
  one.words == other.words
    and every reader in 0..reader_count { one.readers.has(reader) == other.readers.has(reader) }
}

spec fn is_part_of(dealt: [Int], readers: [Int], pool: [Int]) -> Bool {
  dealt.size == pool.size and every place, at in pool { readers.get(at) == dealt[place] }
}

proof fn is_as_uneven_as_its_part(
  tasks: [Task],
  pooled: [Task],
  loads: [Int],
  readers: [Int],
  dealt: [Int],
) {
  require is_pooled(tasks, pooled, loads) and is_deal(tasks, loads.size, readers)
  require is_part_of(dealt, readers, choices(tasks))
  claim is_deal(pooled, loads.size, dealt)
  claim unevenness(tasks, loads.size, readers) == exact.unevenness(pooled, loads, dealt, loads.size)

  prove every reader in 0..loads.size {
    words_dealt(tasks, readers, reader) == loads[reader] + words_dealt(pooled, dealt, reader)
  } by {
    splits_a_load(tasks, readers, reader)
  }
}

proof fn best_part_is_best(
  tasks: [Task],
  pooled: [Task],
  loads: [Int],
  readers: [Int],
  dealt: [Int],
  other: [Int],
) {
  require is_pooled(tasks, pooled, loads) and is_part_of(dealt, readers, choices(tasks))
  require every rival: [Int] {
    if is_deal(pooled, loads.size, rival) { exact.is_as_even(pooled, loads, dealt, rival) }
  }

  require is_deal(tasks, loads.size, other) and readers.size == tasks.size
  require every at, task in tasks { task.readers.size > 1 or task.readers.has(readers[at]) }
  claim is_as_even(tasks, loads.size, readers, other)

  its_part = choices(tasks).map(at => other[at])
  is_as_uneven_as_its_part(tasks, pooled, loads, other, its_part)
  prove exact.is_as_even(pooled, loads, dealt, its_part)
  prove every at, task in tasks {
    if task.readers.size > 1 { choices(tasks).has(at) } else { readers[at] == other[at] }
  }

  is_as_uneven_as_its_part(tasks, pooled, loads, readers, dealt)
}
