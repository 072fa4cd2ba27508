import ./outlook { Drying }

// A yard in which each order has its own day, and its own set of stacks that suit it.
type Puzzle { stacks: List<Stack>, outlook: Outlook, promises: Promises = Map() }

fn Puzzle.new(sizes: [Liters]) -> Puzzle {
  Puzzle {
    stacks: sizes.map(size => Stack.new(size)),
    outlook: Outlook { today: 0, stacks: sizes.map(_ => Drying { species: :birch, readings: [] }) },
  }
}

// Each order counts as older than those that were served before it, so it may move any of them.
fn rank_for(day: Int) -> Size { 99 - day }

fn Puzzle.order(edit self, liters: Liters, suitable: [Int]) -> Bool {
  day = @outlook.end()
  order: OrderId = day
  for at, edit drying in @outlook.stacks {
    drying.readings.push(if suitable.has(at) { 200 } else { 201 })
  }

  promise = Promise { species: :birch, limit: 20, liters, rank: rank_for(day), first_day: day, day }
  usable = usable_stacks(@stacks, @promises, promise.rank)
  @stacks = allocate(@stacks, usable, @promises, @outlook, order, promise) catch _ { return false }
  @promises[order] = promise
  true
}

fn Puzzle.shares(self, day: Int) -> List<Liters> { @stacks.map(stack => stack.held_for(day)) }

test "an order is split only when no one stack has room" {
  var puzzle = Puzzle.new([3, 10, 10])
  expect puzzle.order(5, [0, 1, 2]) and puzzle.shares(0) == [0, 5, 0]
  expect puzzle.order(12, [0, 1, 2]) and puzzle.shares(1) == [3, 0, 9]
  expect not puzzle.order(7, [0, 1, 2])
}

test "newer orders are moved along a chain, and only as far as is needed" {
  var puzzle = Puzzle.new([10, 10, 10])
  expect puzzle.order(10, [0, 1]) and puzzle.order(10, [1, 2])
  expect puzzle.order(4, [0])
  expect [puzzle.shares(0), puzzle.shares(1), puzzle.shares(2)] == [[6, 4, 0], [0, 6, 4], [4, 0, 0]]
}

test "nobody is moved while free wood will do" {
  var puzzle = Puzzle.new([10, 10, 10])
  expect puzzle.order(10, [0, 1]) and puzzle.order(10, [0, 2])
  expect puzzle.shares(0) == [10, 0, 0]
}

test "what's taken from an order is split only if no stack has room, and then from the oldest on" {
  (last, expected): (Liters, List<Liters>) =
    each((5, [0, 0, 0, 5]), (4, [0, 1, 0, 4]), (3, [0, 1, 1, 3]))
  var puzzle = Puzzle.new([5, 1, 1, last])
  expect puzzle.order(5, [0, 1, 2, 3]) and puzzle.order(5, [0])
  expect puzzle.shares(0) == expected
}

test "a moved order that has to be split skips a stack, once one has room for all the rest" {
  var puzzle = Puzzle.new([1, 2, 3, 7])
  expect puzzle.order(7, [0, 1, 2, 3]) and puzzle.order(4, [3])
  expect puzzle.shares(0) == [1, 0, 3, 3]
}

test "each order that's moved, and each of its stacks, gets the oldest with room in turn" {
  var puzzle = Puzzle.new([4, 1, 3])
  expect puzzle.order(3, [0, 1, 2]) and puzzle.order(1, [0, 1, 2]) and puzzle.order(4, [0])
  expect [puzzle.shares(0), puzzle.shares(1)] == [[0, 0, 3], [0, 1, 0]]

  puzzle = Puzzle.new([3, 1, 1, 3])
  expect puzzle.order(4, [0, 1, 2, 3]) and puzzle.order(4, [0, 1])
  expect puzzle.shares(0) == [0, 0, 1, 3]
}

test "wood that's taken a part at a time, for two orders in a chain, is replaced from one stack" {
  var puzzle = Puzzle.new([5, 5, 1, 5])
  expect puzzle.order(5, [1, 2, 3]) and puzzle.order(1, [0, 1]) and puzzle.order(4, [0, 1])
  expect puzzle.order(5, [0])
  expect puzzle.shares(0) == [0, 0, 0, 5]
}

test "an order isn't split when some of its new wood is needed too" {
  var puzzle = Puzzle.new([6, 5, 1, 5, 5])
  expect puzzle.order(5, [1, 3, 4]) and puzzle.order(1, [2, 3])
  expect puzzle.order(5, [0, 1]) and puzzle.order(1, [0, 2])
  expect puzzle.order(6, [0])
  expect puzzle.shares(0) == [0, 0, 0, 0, 5]
}

type Few = Int where 1 <= it <= 6
data Want { liters: Few, suitable: [Bool; 4] }

// Hall's theorem: everyone can be served unless some set of stacks is too small for the orders that
// can use no other.
fn can_serve(sizes: [Few; 4], wants: [Want]) -> Bool {
  for set in 0..16 {
    var room = 0
    for at in 0..4 {
      if (set >> at) % 2 == 1 { room += 2 * sizes[at] }
    }

    for want in wants {
      if [0, 1, 2, 3].all(at => (set >> at) % 2 == 1 or not want.suitable[at]) {
        room -= want.liters
      }
    }

    if room < 0 { return false }
  }

  true
}

test "an order is served whenever there's any way to serve everyone" (
  sizes: [Few; 4],
  wants: [Want; 12],
) {
  var puzzle = Puzzle.new(sizes.map(size => 2 * size)), served = List<Want>()
  for want in wants {
    is_served = puzzle.order(want.liters, [0, 1, 2, 3].filter(at => want.suitable[at]))
    expect is_served == can_serve(sizes, served + [want])
    if is_served { served.push(want) }
  }
}

// Orders take the oldest stacks that suit them, so a run of neighbors makes for long chains of
// moves.
type Position = Int where 0 <= it <= 5
data Run { liters: Few, first: Position, more: Position }

test "however an order is moved, it gets the oldest stack with room for what was taken" (
  sizes: [Few; 7],
  runs: [Run; 12],
) {
  scale = each(1, 2, 3)  // Larger orders are often in several stacks before they're moved.
  var puzzle = Puzzle.new(sizes.map(size => 2 * size - 1))
  all = [0, 1, 2, 3, 4, 5, 6]
  for run in runs.sorted_by(run => -run.first) {
    before = copy puzzle
    if not puzzle.order(
      scale * run.liters,
      all.filter(at => run.first <= at <= run.first + run.more),
    ) {
      continue
    }

    for order, promise in before.promises {
      change = all.map(at => puzzle.shares(order)[at] - before.shares(order)[at])
      taken = change.filter(liters => liters < 0).map(liters => -liters)
      most = taken.max() else continue

      // Its new wood counts as room too, unless that may stand in for what it lost in another
      // stack.
      room =
        all.map(at => puzzle.stacks[at].free + if taken.size == 1 { max(change[at], 0) } else { 0 })
      oldest =
        all.first_where(at => puzzle.outlook.suits(at, promise) and room[at] >= most) else continue
      new_stacks = all.filter(at => change[at] > 0)
      expect new_stacks.size <= taken.size and new_stacks.all(at => at <= oldest)
    }
  }
}
