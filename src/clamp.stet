// Works out each file's new modification time.
import graph
import ./times { Time, second }

// Two different files, by their positions in a list of times.
pub data Pair { source: Size, generated: Size } where source != generated

// The files come in the order that the pairs first name them.
pub fn paired_files(pairs: [Pair]) -> Set<Size> {
  claim every pair in pairs { result.has(pair.source) and result.has(pair.generated) }

  var paired = Set<Size>()
  for pair in pairs { paired.extend([pair.source, pair.generated]) }
  paired
}

// The pairs say that this file is generated from itself, by way of others.
pub data Circle { member: Size }

// Pulls late times back to the cutoff, and then the earlier file of a pair further if it has to be.
pub fn new_times(times: [Time], pairs: [Pair], cutoff: Time) -> List<Time> {
  require every pair in pairs { pair.source < times.size and pair.generated < times.size }
  claim if succeeds { result.size == times.size }

  // No time ends up later than the cutoff, or later than it was.
  claim if succeeds {
    every i in 0..times.size { result[i] <= cutoff and result[i] <= times[i] }
  }

  // A fresh file never looks stale, and a stale one never looks fresh.
  claim if succeeds {
    every pair in pairs {
      if times[pair.source] < times[pair.generated] {
        result[pair.source] < result[pair.generated]
      } else if times[pair.source] > times[pair.generated] {
        result[pair.source] > result[pair.generated]
      } else {
        result[pair.source] <= result[pair.generated]
      }
    }
  }

  // A file that's in no pair is only clamped.
  claim if succeeds {
    every i in 0..times.size {
      if every pair in pairs { pair.source != i and pair.generated != i } {
        result[i] == min(times[i], cutoff)
      }
    }
  }

  ranks = ranks_of(times, pairs)
  var orders = pairs.map(pair => order_of(pair, times))
  orders.sort_by(order => -ranks[order.later])
  pull_back(times, orders, ranks, cutoff)
}

data Order { earlier: Size, later: Size }

// A tie goes the way that the pair was declared.
fn order_of(pair: Pair, times: [Time]) -> Order {
  if times[pair.source] <= times[pair.generated] {
    Order { earlier: pair.source, later: pair.generated }
  } else {
    Order { earlier: pair.generated, later: pair.source }
  }
}

// Numbers the paired files so that the earlier one of each pair has the lower number.
fn ranks_of(times: [Time], pairs: [Pair]) -> List<Int> {
  claim if succeeds { result.size == times.size }

  needs = pairs.map(pair => (pair.generated, pair.source))
  var in_order = match take graph.dependency_order(paired_files(pairs).keys(), needs) {
    :sorted(files) => files
    :cycle(files) => fail Circle { member: files[0] }
  }

  in_order.sort_by(file => times[file])  // The sort is stable, so ties stay as declared.
  var ranks = List.filled(times.size, 0)
  for rank, file in in_order { ranks[file] = rank }
  ranks
}

// The orders come latest first, so each one's later file has its final time when it's reached.
fn pull_back(times: [Time], orders: [Order], ranks: [Int], cutoff: Time) -> List<Time> {
  require ranks.size == times.size
  require every order in orders {
    order.earlier < times.size
      and order.later < times.size
      and ranks[order.earlier] < ranks[order.later]
      and times[order.earlier] <= times[order.later]
  }

  proved require every i in 0..orders.size {
    every j in i..orders.size { ranks[orders[j].later] <= ranks[orders[i].later] }
  }

  claim result.size == times.size
  claim every i in 0..times.size { result[i] <= cutoff and result[i] <= times[i] }
  claim every order in orders { is_kept(order, times, result) }
  claim every i in 0..times.size {
    if every order in orders { order.earlier != i } { result[i] == min(times[i], cutoff) }
  }

  var moved = times.map(time => min(time, cutoff))
  for at, order in orders {
    invariant every i in 0..times.size { moved[i] <= cutoff and moved[i] <= times[i] }
    invariant every k in 0..at { is_kept(orders[k], times, moved) }

    // The gap is a whole second, since most archives keep nothing finer.
    later = moved[order.later]
    if later < times[order.later] and moved[order.earlier] >= later {
      moved[order.earlier] = later - second
    }
  }

  moved
}

spec fn is_kept(order: Order, before: [Time], after: [Time]) -> Bool {
  if before[order.earlier] < before[order.later] {
    after[order.earlier] < after[order.later]
  } else {
    after[order.earlier] <= after[order.later]
  }
}
