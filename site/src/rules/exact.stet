// Finds the most even way to deal a few tasks out to readers.
//
// A deal's unevenness is the sum of the squares of the readers' loads. The total is fixed, so the
// deal with the least unevenness is the one whose loads vary least. Of several that are as even,
// the best is the one in which the fewest tasks change hands.

// The work triples with each task, and this many take a fraction of a second.
pub const max_tasks = 14

// Readers are numbered from 0. `readers` has those who may take the task, and `holder` is whoever
// had it before this deal.
pub data Task { words: Int, readers: List<Int>, holder: Int? = none }

// A set of tasks has a bit for each, and so can be used as an index.
type TaskSet = u16

const impossible = -1

// Returns the reader of each task. `loads` has the words that each reader holds already.
//
// It adds one reader at a time, and keeps the least cost with which the readers so far could
// take each set of tasks between them.
pub fn most_even(tasks: [Task], loads: [Int]) -> List<Int> {
  require tasks.size <= max_tasks

  words = words_in_each_set(tasks)
  var least = List.filled(words.size, impossible), shares = List<List<TaskSet>>()
  least[0] = 0
  for reader, load in loads {
    unfamiliar = set_where(tasks, task => task.holder != reader)
    costs = List.filled_by(words.size, share => {
      cost(load + words[share], (TaskSet(share) & unfamiliar).count_ones())
    })

    shares.push(add_reader(edit least, set_where(tasks, task => task.readers.has(reader)), costs))
  }

  var readers = List.filled(tasks.size, 0), left = TaskSet(words.size - 1)
  for reader in reverse 0..loads.size {
    share = shares[reader][left]
    left ^= share
    for at in 0..tasks.size {
      if (share >> at) & 1 == 1 { readers[at] = reader }
    }
  }

  readers
}

// The smallest gain in evenness outweighs moving every task.
fn cost(load: Int, tasks_moved: Int) -> Int { load * load * (max_tasks + 1) + tasks_moved }

// Brings `least` up to date, and returns the new reader's share of each set.
fn add_reader(edit least: List<Int>, open: TaskSet, costs: [Int]) -> List<TaskSet> {
  before = replace(edit least, List.filled(costs.size, impossible))
  var shares = List.filled(costs.size, TaskSet(0))
  for taken, so_far in before {
    if so_far == impossible { continue }
    free = open & ~TaskSet(taken)
    var share = free
    loop {
      (both, total) = (TaskSet(taken) | share, so_far + costs[share])
      if least[both] == impossible or total < least[both] {
        least[both] = total
        shares[both] = share
      }

      if share == 0 { break }
      share = (share - 1) & free  // This steps down through every subset of `free`.
    }
  }

  shares
}

fn words_in_each_set(tasks: [Task]) -> List<Int> {
  var words: List<Int> = [0]
  for task in tasks { words.append(words.map(without => without + task.words)) }
  words
}

fn set_where(tasks: [Task], is_wanted: fn(Task) -> Bool) -> TaskSet {
  var set = TaskSet(0)
  for at, task in tasks {
    if is_wanted(task) { set |= TaskSet(1) << at }
  }

  set
}
