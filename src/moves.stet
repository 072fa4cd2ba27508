// How newer orders may be moved to free wood for an older one, and the search for those moves.
//
// Each chain of moves is a shortest augmenting path in a maximum flow. So if there's any way to
// serve the order, and leave the older ones their wood and the newer ones their days, it's found.
import ./outlook { Day, Outlook, Promise, Promises }
import ./stack { OrderId, Stack, StackId }
import ./wood { Liters, Moisture, Species }

// The order that wood is sought for, with the book's promises and forecast. None of these changes
// during a search.
pub data Search { order: OrderId, promise: Promise, promises: read Promises, outlook: read Outlook }

// An order swaps wood in one stack for as much in another.
pub data Move { order: OrderId, from: StackId, to: StackId }

// Making the moves in turn frees this many liters in `stack`. They're kept in the reverse of the
// order that they're found in, since only the last one found goes to free wood, and each move frees
// the wood that the next one takes.
pub data Chain { moves: List<Move>, stack: StackId, liters: Liters }

// There isn't enough wood. The search drew all that it could from the stacks that it reached, so
// another day can only do better if one of the rest suits it.
pub data Shortage { unreached: List<StackId> }

// Whether `other` was first promised after this order, which has this rank.
pub spec fn is_newer(other: OrderId, promises: Promises, order: OrderId, rank: Int) -> Bool {
  other != order and promises.get(other) is some(theirs) and theirs.rank > rank
}

// Whether a move takes a newer order to a stack that suits it, if it has a day to keep.
pub spec fn is_fair(move: Move, search: Search) -> Bool {
  is_newer(move.order, search.promises, search.order, search.promise.rank)
    and search.promises.get(move.order) is some(theirs)
    and (theirs.day is none or search.outlook.suits(move.to, theirs))
}

// Whether a chain frees wood that suits the order, by fair moves alone.
spec fn is_fair_chain(chain: Chain, search: Search) -> Bool {
  search.outlook.suits(chain.stack, search.promise)
    and every move in chain.moves { is_fair(move, search) }
}

// An order with no day can wait on any stack of its species. If it stayed put, it could hold up an
// older order that has the very wood that it needs.
fn can_move_to(stack: StackId, promise: Promise, outlook: Outlook) -> Bool {
  if promise.day is none { return outlook.stacks.get(stack)?.species == promise.species }
  outlook.suits(stack, promise)
}

// Where a moved order belongs: in the oldest stack that it can move to, and that has room for all
// the liters that are taken from it. This is none if it has to be split.
pub fn destination(
  candidates: [StackId],
  promise: Promise,
  outlook: Outlook,
  liters: Int,
  room: fn(StackId) -> Int,
) -> StackId? {
  claim if result is some(stack) { promise.day is none or outlook.suits(stack, promise) }

  candidates.first_where(stack => room(stack) >= liters and can_move_to(stack, promise, outlook))
}

// Finds some wood for the order by moving as few others as it can. It prefers a stack with free
// room for all that's missing, and then the oldest.
pub fn find_chain(stacks: [Stack], usable: [StackId], search: Search, missing: Liters) -> Chain {
  claim if succeeds { is_fair_chain(result, search) }

  var queue = List<Chain>(), unreached = List<StackId>()
  for at in usable {
    if not search.outlook.suits(at, search.promise) {
      unreached.push(at)
      continue
    }

    chain = Chain { moves: [], stack: at, liters: missing }
    if stacks[at].free >= missing { return chain }
    queue.push(chain)
  }

  // Orders with the same needs can move to the same stacks, so only the first reaches any.
  var next = 0, needs_seen = Set<(Species, Moisture, Day?)>()
  while next < queue.size {
    invariant every queued in queue { is_fair_chain(queued, search) }

    chain = copy queue[next]
    next += 1
    from = chain.moves.first()?.to else chain.stack
    if stacks[from].free > 0 {
      return Chain { ..chain, liters: min(chain.liters, stacks[from].free) }
    }

    for other, liters in stacks[from].holds {
      if other == search.order { continue }
      theirs = search.promises.get(other) else panic("all wood is held for a promise")
      if theirs.rank <= search.promise.rank { continue }
      if not needs_seen.add((theirs.species, theirs.limit, theirs.day)) { continue }
      taken = min(chain.liters, liters)
      for to in reach(edit unreached, stacks, theirs, search.outlook, taken) {
        queue.push(chain.preceded_by(Move { order: other, from, to }, taken))
      }
    }
  }

  fail Shortage { unreached }
}

// Takes the stacks that an order can move to out of `unreached`, and returns those to try for these
// liters: just its destination, or all of them if it has none.
fn reach(
  edit unreached: List<StackId>,
  stacks: [Stack],
  promise: Promise,
  outlook: Outlook,
  liters: Liters,
) -> List<StackId> {
  claim every stack in result { promise.day is none or outlook.suits(stack, promise) }

  reached = unreached.filter(stack => can_move_to(stack, promise, outlook))
  if reached.is_empty() { return [] }
  unreached.retain(stack => not reached.has(stack))

  // Gathering can't stand in for this choice, since it leaves wood that no stack has room for.
  best = destination(reached, promise, outlook, liters, stack => stacks[stack].free)
  if best is some(stack) { [stack] } else { reached }
}

fn Chain.preceded_by(self, move: Move, liters: Liters) -> Chain {
  var moves = copy @moves
  moves.insert(0, move)
  Chain { moves, stack: @stack, liters }
}
