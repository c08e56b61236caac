// Works in whole seconds, with a cutoff of 100.
fn clamped(seconds: List<Int>, pairs: List<(Size, Size)>) -> List<Int> {
  declared = pairs.map(((source, generated)) => Pair { source, generated })
  new_times(seconds.map(n => i128(n) * second), declared, 100 * second).map(n => Int(n / second))
}

test clamped {
  [], []                           => []
  [50, 100, 150], []               => [50, 100, 100]
  [150, 160], [(0, 1)]             => [99, 100]
  [100, 160], [(0, 1)]             => [99, 100]
  [50, 160], [(0, 1)]              => [50, 100]
  [160, 150], [(0, 1)]             => [100, 99]
  [150, 150], [(1, 0)]             => [100, 99]
  [50, 50], [(0, 1)]               => [50, 50]
  [99, 150, 160], [(0, 1), (1, 2)] => [98, 99, 100]
  [150, 150, 150, 150], [(3, 0), (3, 2), (2, 1), (1, 0), (3, 0)] => [100, 99, 98, 97]
}

test "pairs that go round in a circle are refused, whatever their times" {
  expect clamped(each([1, 2, 3], [150, 150, 150]), [(0, 1), (1, 2), (2, 0)]) fails Circle { .. }
}

test "a chain can go back before 1970" {
  expect new_times([5, 6], [Pair { source: 0, generated: 1 }], 0) == [-second, 0]
}

type File = Size where it < 5
type HalfSeconds = Int where -6 <= it <= 3

// Lowers one time after another, in no clever order, until nothing is left to do.
fn model(times: [Time], pairs: [Pair]) -> List<Time> {
  var now = times.map(time => if time > 0 { 0 } else { time })
  for _ in times {
    for pair in pairs {
      is_stale = times[pair.generated] < times[pair.source]
      first = if is_stale { pair.generated } else { pair.source }
      last = if is_stale { pair.source } else { pair.generated }
      if now[last] != times[last] and now[first] >= now[last] { now[first] = now[last] - second }
    }
  }

  now
}

test "agrees with a plain model, and moves nothing the second time" (
  halves: [HalfSeconds; 5],
  edges: List<(File, File)>,
) {
  times = halves.map(n => i128(n) * second / 2)
  pairs = edges
    .filter(((a, b)) => a != b)
    .map(((a, b)) => Pair { source: max(a, b), generated: min(a, b) })
  moved = new_times(times, pairs, 0)
  expect moved == model(times, pairs)
  expect new_times(moved, pairs, 0) == moved
}
