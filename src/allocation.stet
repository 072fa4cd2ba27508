// Sets an order's wood aside for a given day, in three steps. The order gives back the wood that
// won't suit that day. It takes what's missing, which may move newer orders to other stacks. Then
// the wood that those were given a part at a time is gathered into one stack, where there's room.
//
// moves.stet finds the moves, and replacement.stet finds what to gather. Neither changes a stack.
import ./moves { Move, Search, find_chain, is_newer }
import ./outlook { Outlook, Promise, Promises }
import ./replacement { Replacement, are_for_newer, find_misplaced, track_replacement }
import ./stack { OrderId, Stack, StackId }
import ./wood { Liters }

// All the wood that's set aside for an order.
pub spec fn held(stacks: [Stack], order: OrderId) -> Int {
  stacks.sum(stack => stack.held_for(order))
}

// Whether all of an order's wood is of its species, and dry enough on its day.
pub spec fn is_backed(stacks: [Stack], outlook: Outlook, order: OrderId, promise: Promise) -> Bool {
  every at in 0..stacks.size {
    if stacks[at].held_for(order) > 0 { outlook.suits(at, promise) }
  }
}

// Whether the stacks were built and have sold the same.
pub spec fn same_wood(before: [Stack], after: [Stack]) -> Bool {
  after.size == before.size and every at in 0..after.size {
    after[at].built == before[at].built and after[at].sold == before[at].sold
  }
}

// Whether every other order has as much wood as before, and is still backed if it was.
pub spec fn harms_no_other(
  before: [Stack],
  after: [Stack],
  promises: Promises,
  outlook: Outlook,
  order: OrderId,
) -> Bool {
  (every other: OrderId {
    if other != order { held(after, other) == held(before, other) }
  })
    and every other, promise in promises {
      if other != order and is_backed(before, outlook, other, promise) {
        is_backed(after, outlook, other, promise)
      }
    }
}

// Whether all but this order and the newer ones have just the wood that they had, in the same
// stacks.
pub spec fn moves_only_newer(
  before: [Stack],
  after: [Stack],
  promises: Promises,
  order: OrderId,
  rank: Int,
) -> Bool {
  after.size == before.size and every at in 0..after.size {
    every other: OrderId {
      other == order
        or is_newer(other, promises, order, rank)
        or after[at].held_for(other) == before[at].held_for(other)
    }
  }
}

// The stacks that are worth searching for an order of this rank, oldest first. One that's all sold
// or held for older orders is no help, however dry it gets.
pub fn usable_stacks(stacks: [Stack], promises: Promises, rank: Size) -> List<StackId> {
  List<StackId>.filled_by(stacks.size, at => at).filter(at => {
    stacks[at].free > 0 or stacks[at].holds.any((order, _) => promises[order].rank >= rank)
  })
}

// Returns the stacks with all of the order's wood set aside for the promised day, or fails with a
// Shortage. The order keeps whatever it holds that suits that day, and gets the rest from `usable`.
pub fn allocate(
  take stacks: List<Stack>,
  usable: [StackId],
  promises: Promises,
  outlook: Outlook,
  order: OrderId,
  promise: Promise,
) -> List<Stack> {
  proved require held(stacks, order) <= promise.liters
  claim if succeeds {
    held(result, order) == promise.liters
      and is_backed(result, outlook, order, promise)
      and harms_no_other(old stacks, result, promises, outlook, order)
      and same_wood(old stacks, result)
  }

  // Any other stack could turn out wetter than its forecast, so an older order is never moved.
  claim if succeeds {
    moves_only_newer(old stacks, result, promises, order, promise.rank)
  }

  // An order whose own wood will do needs nothing more.
  claim if held(old stacks, order) == promise.liters
      and is_backed(old stacks, outlook, order, promise) {
    succeeds
  }

  search = Search { order, promise, promises, outlook }
  give_back_unsuitable(edit stacks, outlook, order, promise)
  replacements = take_missing(edit stacks, usable, search)
  gather(edit stacks, replacements, search)
  stacks
}

// What every move keeps true: the order's wood suits it, and only newer orders have been moved,
// with no harm to them.
spec fn is_safe_change(before: [Stack], after: [Stack], search: Search) -> Bool {
  Search { order, promise, promises, outlook } = search
  is_backed(after, outlook, order, promise)
    and harms_no_other(before, after, promises, outlook, order)
    and same_wood(before, after)
    and moves_only_newer(before, after, promises, order, promise.rank)
}

fn give_back_unsuitable(
  edit stacks: List<Stack>,
  outlook: Outlook,
  order: OrderId,
  promise: Promise,
) {
  claim is_backed(stacks, outlook, order, promise)
  claim held(stacks, order) <= held(old stacks, order)
  claim if is_backed(old stacks, outlook, order, promise) {
    held(stacks, order) == held(old stacks, order)
  }

  claim only_changes_order(old stacks, stacks, order)

  for at in 0..stacks.size {
    invariant if is_backed(old stacks, outlook, order, promise) {
      is_backed(stacks, outlook, order, promise) and held(stacks, order) == held(old stacks, order)
    }

    if not outlook.suits(at, promise) {
      give_back(edit stacks, at, order, stacks[at].held_for(order))
    }
  }
}

// Takes wood for the order until it has all of it, and returns what the moved orders got instead.
fn take_missing(edit stacks: List<Stack>, usable: [StackId], search: Search) -> List<Replacement> {
  proved require held(stacks, search.order) <= search.promise.liters
  proved require is_backed(stacks, search.outlook, search.order, search.promise)
  claim if held(old stacks, search.order) == search.promise.liters { succeeds }
  claim if succeeds {
    held(stacks, search.order) == search.promise.liters
      and is_safe_change(old stacks, stacks, search)
      and are_for_newer(result, search)
  }

  var missing: Liters = search.promise.liters - stacks.sum(stack => stack.held_for(search.order))
  var replacements = List<Replacement>()
  while missing > 0 {
    invariant held(stacks, search.order) + missing == search.promise.liters
    invariant is_safe_change(old stacks, stacks, search) and are_for_newer(replacements, search)

    chain = find_chain(stacks, usable, search, missing)
    for move in chain.moves {
      invariant is_safe_change(old stacks, stacks, search) and are_for_newer(replacements, search)

      make_move(edit stacks, move, chain.liters)
      track_replacement(edit replacements, move, chain.liters, stacks.size)
    }

    missing -= hold(edit stacks, chain.stack, search.order, min(chain.liters, missing))
  }

  replacements
}

// Moves each replacement to its destination, if it has one. This ends, since a replacement is only
// gathered into one stack, or moved whole to an older one.
fn gather(edit stacks: List<Stack>, take replacements: List<Replacement>, search: Search) {
  proved require are_for_newer(replacements, search)
  proved require is_backed(stacks, search.outlook, search.order, search.promise)
  claim held(stacks, search.order) == held(old stacks, search.order)
  claim is_safe_change(old stacks, stacks, search)

  while find_misplaced(replacements, stacks, search) is some((at, move)) {
    invariant is_safe_change(old stacks, stacks, search) and are_for_newer(replacements, search)

    liters = replacements[at].shares[move.from]
    make_move(edit stacks, move, liters)
    replacements[at].shift(move, liters)
  }
}

fn make_move(edit stacks: List<Stack>, move: Move, liters: Liters) {
  claim every order: OrderId { held(stacks, order) == held(old stacks, order) }
  claim only_changes_order(old stacks, stacks, move.order)
  claim every at in 0..stacks.size {
    if at != move.to {
      stacks[at].held_for(move.order) <= (old stacks)[at].held_for(move.order)
    }
  }

  wanted = min(liters, stacks[move.from].held_for(move.order))
  moved = hold(edit stacks, move.to, move.order, wanted)
  give_back(edit stacks, move.from, move.order, moved)
}

spec fn only_changes_order(before: [Stack], after: [Stack], order: OrderId) -> Bool {
  same_wood(before, after)
    and (every other: OrderId {
      if other != order { held(after, other) == held(before, other) }
    })
    and every at in 0..after.size {
      every other: OrderId {
        if other != order { after[at].held_for(other) == before[at].held_for(other) }
      }
    }
}

fn hold(edit stacks: List<Stack>, at: StackId, order: OrderId, wanted: Liters) -> Liters {
  claim result <= wanted and held(stacks, order) == held(old stacks, order) + result
  claim only_changes_order(old stacks, stacks, order)
  claim every each in 0..stacks.size {
    stacks[each].held_for(order)
      == (old stacks)[each].held_for(order) + if each == at { result } else { 0 }
  }

  stacks[at].hold(order, wanted)
}

fn give_back(edit stacks: List<Stack>, at: StackId, order: OrderId, liters: Liters) {
  proved require at < stacks.size and liters <= stacks[at].held_for(order)
  claim held(stacks, order) == held(old stacks, order) - liters
  claim only_changes_order(old stacks, stacks, order)
  claim every each in 0..stacks.size {
    stacks[each].held_for(order)
      == (old stacks)[each].held_for(order) - if each == at { liters } else { 0 }
  }

  stacks[at].give_back(order, liters)
}
