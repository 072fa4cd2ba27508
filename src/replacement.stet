// Keeps track of the wood that moved orders get, so that it can be gathered after the search.
// Several chains may each take a part of an order's wood, and find room for just that part.
import ./moves { Move, Search, destination, is_fair, is_newer }
import ./stack { OrderId, Stack, StackId }
import ./wood { Liters }

// What an order has in each stack, in place of the wood that was taken from it in one.
pub data Replacement { order: OrderId, taken_from: StackId, shares: List<Liters> }

pub spec fn are_for_newer(replacements: [Replacement], search: Search) -> Bool {
  every replacement in replacements {
    is_newer(replacement.order, search.promises, search.order, search.promise.rank)
  }
}

pub fn Replacement.shift(edit self, move: Move, liters: Liters) {
  @shares[move.from] -= liters
  @shares[move.to] += liters
}

// Notes the wood that a move gives an order, and the stack whose wood it replaces.
pub fn track_replacement(
  edit replacements: List<Replacement>,
  move: Move,
  liters: Liters,
  stack_count: Size,
) {
  claim every replacement in replacements {
    replacement.order == move.order
      or any was in old replacements { was.order == replacement.order }
  }

  // Wood that's moved again still replaces what was first taken.
  var rest = liters
  for edit replacement in replacements {
    if replacement.order != move.order { continue }
    again = min(replacement.shares[move.from], rest)
    replacement.shift(move, again)
    rest -= again
  }

  if rest == 0 { return }
  if replacements.find_where(had => had.order == move.order and had.taken_from == move.from)
      is some(at) {
    replacements[at].shares[move.to] += rest
  } else {
    shares = List<Liters>.filled_by(stack_count, at => if at == move.to { rest } else { 0 })
    replacements.push(Replacement { order: move.order, taken_from: move.from, shares })
  }
}

// Finds a replacement that isn't all in its destination, and a move that brings more of it there.
pub fn find_misplaced(
  replacements: [Replacement],
  stacks: [Stack],
  search: Search,
) -> (Size, Move)? {
  proved require are_for_newer(replacements, search)
  claim if result is some((at, move)) {
    replacements.get(at)?.order == move.order and is_fair(move, search)
  }

  all = List<StackId>.filled_by(stacks.size, stack => stack)
  for at, replacement in replacements {
    Replacement { order, shares, .. } = replacement
    to = destination(all, search.promises[order], search.outlook, shares.sum(), stack => {
      stacks[stack].free + shares[stack]
    }) else continue

    from = all.first_where(stack => stack != to and shares[stack] > 0) else continue
    return (at, Move { order, from, to })
  }

  none
}
