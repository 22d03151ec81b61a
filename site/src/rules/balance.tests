// Tries every deal, and shares no code with the search.
fn least_by_trying_all(tasks: [Task], edit loads: List<Int>) -> Int {
  task = tasks.first() else return loads.sum(load => load * load)
  var least = Int.max_value()
  for reader in task.readers {
    loads[reader] += task.words
    least = min(least, least_by_trying_all(tasks[1..], edit loads))
    loads[reader] -= task.words
  }

  least
}

// Also checks that each task went to someone who may take it.
fn loads_of(tasks: [Task], reader_count: Size, found: [Int]) -> List<Int> {
  var loads = List.filled(reader_count, 0)
  for at, task in tasks {
    expect task.readers.has(found[at])
    loads[found[at]] += task.words
  }

  loads
}

// Each reader may take about three tasks in four.
fn random_tasks(seed: u64, count: Size, reader_count: Size, max_words: Int) -> List<Task> {
  var generator = random.new(seed), tasks = List<Task>()
  for _ in 0..count {
    surely = generator.below(reader_count)
    var readers = List<Int>()
    for reader in 0..reader_count {
      if reader == surely or generator.below(4) > 0 { readers.push(reader) }
    }

    tasks.push(Task { words: 1 + generator.below(max_words), readers })
  }

  tasks
}

type FewTasks = Int where 0 <= it <= 7
type FewReaders = Int where 1 <= it <= 4

test "a small deal is as even as any that's possible" (
  seed: u64,
  count: FewTasks,
  readers: FewReaders,
  has_ties: Bool,
) {
  tasks = random_tasks(seed, count, readers, if has_ties { 4 } else { 900 })
  found = deal(tasks, readers)
  var loads = List.filled(readers, 0)
  expect is_exact(tasks)
  expect loads_of(tasks, readers, found).sum(load => load * load)
    == least_by_trying_all(tasks, edit loads)
}

test "it does better than giving the longest task to whoever has least" {
  tasks = [300, 300, 200, 200, 200].map(words => Task { words, readers: [0, 1] })
  expect loads_of(tasks, 2, deal(tasks, 2)) == [600, 600]
}

test "there may be nothing to deal, and nobody to deal to" { expect deal([], 0).is_empty() }

test "a large deal comes within 1% of level, and doesn't claim to be the best" {
  tasks = random_tasks(each(1, 2), 60, 15, 900)
  found = deal(tasks, 15)
  loads = loads_of(tasks, 15, found).sorted()
  expect not is_exact(tasks)
  expect (loads[14] - loads[0]) * 100 <= loads[0]
}

test "fourteen tasks with a choice are dealt exactly, however many have none" {
  var tasks = List.filled(20, Task { words: 10, readers: [0] })
  for words in [700, 610, 290, 555, 345, 480, 420, 333, 301, 266, 512, 200, 111, 77] {
    tasks.push(Task { words, readers: [0, 1, 2, 3, 4, 5] })
  }

  expect is_exact(tasks)
  expect loads_of(tasks, 6, deal(tasks, 6)) == [900, 900, 900, 900, 900, 900]
  expect not is_exact(tasks + [Task { words: 1, readers: [0, 1] }])
}

test "no more tasks change hands than evenness needs" {
  tasks = [2, 2, 1].map(holder => Task { words: 100, readers: [0, 1, 2], holder })
  dealt = deal(tasks, 3)
  expect dealt == [0, 2, 1] or dealt == [2, 0, 1]
}

test "dealing a second time moves nothing" (seed: u64, count: FewTasks, readers: FewReaders) {
  var tasks = random_tasks(seed, count, readers, 5)
  first = deal(tasks, readers)
  for at, reader in first { tasks[at].holder = reader }
  expect deal(tasks, readers) == first
}

test "a large deal is evened out even if a few readers held it all" {
  var tasks = random_tasks(3, 60, 15, 900)
  for edit task in tasks { task.holder = task.readers[0] }
  loads = loads_of(tasks, 15, deal(tasks, 15)).sorted()
  expect (loads[14] - loads[0]) * 100 <= loads[0]
}
