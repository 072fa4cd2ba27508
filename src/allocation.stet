// Finds an order's wood for a given day, moving newer orders between stacks to make room.
//
// This is a maximum flow, found by shortest augmenting paths. So if there's any way to serve the
// order, and leave the older ones their wood and the newer ones their days, it's found.
import ./outlook { Day, Outlook, Promise }
import ./stack { OrderId, Stack, StackId }
import ./wood { Liters, Moisture, Species }

pub type Promises = Map<OrderId, Promise>

// All the wood that's set aside for an order.
pub spec fn held(stacks: [Stack], order: OrderId) -> Int {
  stacks.sum(stack => stack.held_for(order))
}

// Whether all of an order's wood is of its species, and dry enough on its day.
pub spec fn is_backed(stacks: [Stack], outlook: Outlook, order: OrderId, promise: Promise) -> Bool {
  every at in 0..stacks.size {
    if stacks[at].held_for(order) > 0 { outlook.suits(at, promise) }
  }
}

// Whether the stacks were built and have sold the same.
pub spec fn same_wood(before: [Stack], after: [Stack]) -> Bool {
  after.size == before.size and every at in 0..after.size {
    after[at].built == before[at].built and after[at].sold == before[at].sold
  }
}

// Whether every other order has as much wood as before, and is still backed if it was.
pub spec fn harms_no_other(
  before: [Stack],
  after: [Stack],
  promises: Promises,
  outlook: Outlook,
  order: OrderId,
) -> Bool {
  (every other: OrderId {
    if other != order { held(after, other) == held(before, other) }
  })
    and every other, promise in promises {
      if other != order and is_backed(before, outlook, other, promise) {
        is_backed(after, outlook, other, promise)
      }
    }
}

// Whether all but this order and the newer ones have just the wood that they had, in the same
// stacks.
pub spec fn moves_only_newer(
  before: [Stack],
  after: [Stack],
  promises: Promises,
  order: OrderId,
  rank: Int,
) -> Bool {
  after.size == before.size and every at in 0..after.size {
    every other: OrderId {
      other == order
        or is_newer(other, promises, order, rank)
        or after[at].held_for(other) == before[at].held_for(other)
    }
  }
}

// There isn't enough wood. The search drew all that it could from the stacks that it reached, so
// another day can only do better if one of the rest suits it.
pub data Shortage { unreached: List<StackId> }

// The stacks that are worth searching for an order of this rank, oldest first. One that's all sold
// or held for older orders is no help, however dry it gets.
pub fn usable_stacks(stacks: [Stack], promises: Promises, rank: Size) -> List<StackId> {
  List<StackId>.filled_by(stacks.size, at => at).filter(at => {
    stacks[at].free > 0 or stacks[at].holds.any((order, _) => promises[order].rank >= rank)
  })
}

// Returns the stacks with all of the order's wood set aside for the promised day, or fails with a
// Shortage. The order keeps whatever it holds that suits that day, and gets the rest from `usable`.
pub fn allocate(
  take stacks: List<Stack>,
  usable: [StackId],
  promises: Promises,
  outlook: Outlook,
  order: OrderId,
  promise: Promise,
) -> List<Stack> {
  proved require held(stacks, order) <= promise.liters
  claim if succeeds {
    held(result, order) == promise.liters
      and is_backed(result, outlook, order, promise)
      and harms_no_other(old stacks, result, promises, outlook, order)
      and same_wood(old stacks, result)
  }

  // Any other stack could turn out wetter than its forecast, so an older order is never moved.
  claim if succeeds {
    moves_only_newer(old stacks, result, promises, order, promise.rank)
  }

  // An order whose own wood will do needs nothing more.
  claim if held(old stacks, order) == promise.liters
      and is_backed(old stacks, outlook, order, promise) {
    succeeds
  }

  give_back_unsuitable(edit stacks, outlook, order, promise)
  var missing: Liters = promise.liters - stacks.sum(stack => stack.held_for(order))
  var replacements = List<Replacement>()
  while missing > 0 {
    invariant held(stacks, order) + missing == promise.liters
    invariant is_backed(stacks, outlook, order, promise)
    invariant harms_no_other(old stacks, stacks, promises, outlook, order)
    invariant same_wood(old stacks, stacks)
      and moves_only_newer(old stacks, stacks, promises, order, promise.rank)
    invariant are_for_newer(replacements, promises, order, promise.rank)

    chain = find_chain(stacks, usable, promises, outlook, order, promise, missing)
    for move in chain.moves {
      invariant held(stacks, order) + missing == promise.liters
      invariant is_backed(stacks, outlook, order, promise)
      invariant harms_no_other(old stacks, stacks, promises, outlook, order)
      invariant same_wood(old stacks, stacks)
        and moves_only_newer(old stacks, stacks, promises, order, promise.rank)
      invariant are_for_newer(replacements, promises, order, promise.rank)

      make_move(edit stacks, move, chain.liters)
      track_replacement(edit replacements, move, chain.liters, stacks.size)
    }

    missing -= hold(edit stacks, chain.stack, order, min(chain.liters, missing))
  }

  // Several chains may each have taken a part of an order's wood, and found room for just that
  // part. This ends, since a replacement is only gathered into one stack, or moved whole to an
  // older one.
  while find_misplaced(replacements, stacks, promises, outlook) is some((at, move)) {
    invariant held(stacks, order) == promise.liters
    invariant is_backed(stacks, outlook, order, promise)
    invariant harms_no_other(old stacks, stacks, promises, outlook, order)
    invariant same_wood(old stacks, stacks)
      and moves_only_newer(old stacks, stacks, promises, order, promise.rank)
    invariant are_for_newer(replacements, promises, order, promise.rank)

    liters = replacements[at].shares[move.from]
    make_move(edit stacks, move, liters)
    replacements[at].shift(move, liters)
  }

  stacks
}

fn give_back_unsuitable(
  edit stacks: List<Stack>,
  outlook: Outlook,
  order: OrderId,
  promise: Promise,
) {
  claim is_backed(stacks, outlook, order, promise)
  claim held(stacks, order) <= held(old stacks, order)
  claim if is_backed(old stacks, outlook, order, promise) {
    held(stacks, order) == held(old stacks, order)
  }

  claim only_changes_order(old stacks, stacks, order)

  for at in 0..stacks.size {
    invariant if is_backed(old stacks, outlook, order, promise) {
      is_backed(stacks, outlook, order, promise) and held(stacks, order) == held(old stacks, order)
    }

    if not outlook.suits(at, promise) {
      give_back(edit stacks, at, order, stacks[at].held_for(order))
    }
  }
}

// An order swaps wood in one stack for as much in another.
data Move { order: OrderId, from: StackId, to: StackId }

// Making the moves in turn frees this many liters in `stack`. They're kept in the reverse of the
// order that they're found in, since only the last one found goes to free wood, and each move frees
// the wood that the next one takes.
data Chain { moves: List<Move>, stack: StackId, liters: Liters }

// Whether `other` was first promised after this order, which has this rank.
spec fn is_newer(other: OrderId, promises: Promises, order: OrderId, rank: Int) -> Bool {
  other != order and promises.get(other) is some(theirs) and theirs.rank > rank
}

// Whether a move takes a newer order to a stack that suits it, if it has a day to keep.
spec fn is_fair(
  move: Move,
  promises: Promises,
  outlook: Outlook,
  order: OrderId,
  rank: Int,
) -> Bool {
  is_newer(move.order, promises, order, rank)
    and promises.get(move.order) is some(promise)
    and (promise.day is none or outlook.suits(move.to, promise))
}

// An order with no day can wait on any stack of its species. If it stayed put, it could hold up an
// older order that has the very wood that it needs.
fn can_move_to(stack: StackId, promise: Promise, outlook: Outlook) -> Bool {
  if promise.day is none { return outlook.stacks.get(stack)?.species == promise.species }
  outlook.suits(stack, promise)
}

// Where a moved order belongs: in the oldest stack that it can move to, and that has room for all
// the liters that are taken from it. This is none if it has to be split.
fn destination(
  candidates: [StackId],
  promise: Promise,
  outlook: Outlook,
  liters: Int,
  room: fn(StackId) -> Int,
) -> StackId? {
  claim if result is some(stack) { promise.day is none or outlook.suits(stack, promise) }

  candidates.first_where(stack => room(stack) >= liters and can_move_to(stack, promise, outlook))
}

// Finds some wood for the order by moving as few others as it can. For the order, and for each one
// that it moves, it prefers a stack with free room for all that's needed, and then the oldest.
fn find_chain(
  stacks: [Stack],
  usable: [StackId],
  promises: Promises,
  outlook: Outlook,
  order: OrderId,
  promise: Promise,
  missing: Liters,
) -> Chain {
  claim if succeeds {
    outlook.suits(result.stack, promise)
      and every move in result.moves { is_fair(move, promises, outlook, order, promise.rank) }
  }

  var queue = List<Chain>(), unreached = List<StackId>()
  for at in usable {
    invariant every chain in queue {
      outlook.suits(chain.stack, promise) and chain.moves.is_empty()
    }

    if not outlook.suits(at, promise) {
      unreached.push(at)
      continue
    }

    chain = Chain { moves: [], stack: at, liters: missing }
    if stacks[at].free >= missing { return chain }
    queue.push(chain)
  }

  // Orders with the same needs can move to the same stacks, so only the first reaches any.
  var next = 0, needs_seen = Set<(Species, Moisture, Day?)>()
  while next < queue.size {
    invariant every chain in queue {
      outlook.suits(chain.stack, promise)
        and every move in chain.moves { is_fair(move, promises, outlook, order, promise.rank) }
    }

    chain = copy queue[next]
    next += 1
    from = chain.moves.first()?.to else chain.stack
    if stacks[from].free > 0 {
      return Chain { ..chain, liters: min(chain.liters, stacks[from].free) }
    }

    for other, liters in stacks[from].holds {
      invariant every queued in queue {
        outlook.suits(queued.stack, promise)
          and every move in queued.moves { is_fair(move, promises, outlook, order, promise.rank) }
      }

      if other == order { continue }
      theirs = promises.get(other) else panic("all wood is held for a promise")
      if theirs.rank <= promise.rank { continue }
      if not needs_seen.add((theirs.species, theirs.limit, theirs.day)) { continue }
      reached = unreached.filter(to => can_move_to(to, theirs, outlook))
      if reached.is_empty() { continue }
      unreached.retain(to => not reached.has(to))
      taken = min(chain.liters, liters)

      // Gathering can't stand in for this, since it never mends a split that has to stay one.
      best = destination(reached, theirs, outlook, taken, to => stacks[to].free)
      for to in reached {
        invariant every queued in queue {
          outlook.suits(queued.stack, promise)
            and every move in queued.moves { is_fair(move, promises, outlook, order, promise.rank) }
        }

        if best is not none and best != to { continue }
        var moves = copy chain.moves
        moves.insert(0, Move { order: other, from, to })
        queue.push(Chain { moves, stack: chain.stack, liters: taken })
      }
    }
  }

  fail Shortage { unreached }
}

// What an order has in each stack, in place of the wood that was taken from it in one.
data Replacement { order: OrderId, taken_from: StackId, shares: List<Liters> }

spec fn are_for_newer(
  replacements: [Replacement],
  promises: Promises,
  order: OrderId,
  rank: Int,
) -> Bool {
  every replacement in replacements { is_newer(replacement.order, promises, order, rank) }
}

fn Replacement.shift(edit self, move: Move, liters: Liters) {
  @shares[move.from] -= liters
  @shares[move.to] += liters
}

// Notes the wood that a move gives an order, and the stack whose wood it replaces.
fn track_replacement(
  edit replacements: List<Replacement>,
  move: Move,
  liters: Liters,
  stack_count: Size,
) {
  claim every replacement in replacements {
    replacement.order == move.order
      or any was in old replacements { was.order == replacement.order }
  }

  // Wood that's moved again still replaces what was first taken.
  var rest = liters
  for edit replacement in replacements {
    if replacement.order != move.order { continue }
    again = min(replacement.shares[move.from], rest)
    replacement.shift(move, again)
    rest -= again
  }

  if rest == 0 { return }
  if replacements.find_where(had => had.order == move.order and had.taken_from == move.from)
      is some(at) {
    replacements[at].shares[move.to] += rest
  } else {
    shares = List<Liters>.filled_by(stack_count, at => if at == move.to { rest } else { 0 })
    replacements.push(Replacement { order: move.order, taken_from: move.from, shares })
  }
}

// Finds a replacement that isn't all in its destination, and a move that brings more of it there.
fn find_misplaced(
  replacements: [Replacement],
  stacks: [Stack],
  promises: Promises,
  outlook: Outlook,
) -> (Size, Move)? {
  claim if result is some((at, move)) {
    replacements.get(at)?.order == move.order
      and promises.get(move.order) is some(promise)
      and (promise.day is none or outlook.suits(move.to, promise))
  }

  all = List<StackId>.filled_by(stacks.size, stack => stack)
  for at, replacement in replacements {
    Replacement { order, shares, .. } = replacement
    to = destination(all, promises[order], outlook, shares.sum(), stack => {
      stacks[stack].free + shares[stack]
    }) else continue

    from = all.first_where(stack => stack != to and shares[stack] > 0) else continue
    return (at, Move { order, from, to })
  }

  none
}

fn make_move(edit stacks: List<Stack>, move: Move, liters: Liters) {
  claim every order: OrderId { held(stacks, order) == held(old stacks, order) }
  claim only_changes_order(old stacks, stacks, move.order)
  claim every at in 0..stacks.size {
    if at != move.to {
      stacks[at].held_for(move.order) <= (old stacks)[at].held_for(move.order)
    }
  }

  wanted = min(liters, stacks[move.from].held_for(move.order))
  moved = hold(edit stacks, move.to, move.order, wanted)
  give_back(edit stacks, move.from, move.order, moved)
}

spec fn only_changes_order(before: [Stack], after: [Stack], order: OrderId) -> Bool {
  same_wood(before, after)
    and (every other: OrderId {
      if other != order { held(after, other) == held(before, other) }
    })
    and every at in 0..after.size {
      every other: OrderId {
        if other != order { after[at].held_for(other) == before[at].held_for(other) }
      }
    }
}

fn hold(edit stacks: List<Stack>, at: StackId, order: OrderId, wanted: Liters) -> Liters {
  claim result <= wanted and held(stacks, order) == held(old stacks, order) + result
  claim only_changes_order(old stacks, stacks, order)
  claim every each in 0..stacks.size {
    stacks[each].held_for(order)
      == (old stacks)[each].held_for(order) + if each == at { result } else { 0 }
  }

  stacks[at].hold(order, wanted)
}

fn give_back(edit stacks: List<Stack>, at: StackId, order: OrderId, liters: Liters) {
  proved require at < stacks.size and liters <= stacks[at].held_for(order)
  claim held(stacks, order) == held(old stacks, order) - liters
  claim only_changes_order(old stacks, stacks, order)
  claim every each in 0..stacks.size {
    stacks[each].held_for(order)
      == (old stacks)[each].held_for(order) - if each == at { liters } else { 0 }
  }

  stacks[at].give_back(order, liters)
}
