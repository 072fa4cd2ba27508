// One stack's account of its wood, in stacked liters.
import ./wood { Liters }

// Orders are numbered as they're placed. Which is older in the book goes by its promise's rank.
pub type OrderId = Size
pub type StackId = Size

pub type Stack {
  pub readonly built: Liters,
  pub readonly sold: Liters = 0,
  pub readonly holds: Map<OrderId, Liters> = Map(),
  pub readonly free: Liters,
}
  // No stack is promised for more whole liters than it holds.
  claim @holds.values().sum() <= @built - @sold

  // Every liter is sold, promised or free.
  claim @sold + @holds.values().sum() + @free == @built
  claim every _, liters in @holds { liters > 0 }

pub fn Stack.new(liters: Liters) -> Stack {
  claim result.built == liters and result.free == liters and result.holds.is_empty()

  Stack { built: liters, free: liters }
}

pub fn Stack.held_for(self, order: OrderId) -> Liters { @holds.get(order) else 0 }

// Sets aside as much free wood as there is, up to `wanted`, and returns how much that was.
pub fn Stack.hold(edit self, order: OrderId, wanted: Liters) -> Liters {
  claim result == min(wanted, old @free)
  claim @held_for(order) == (old self).held_for(order) + result
  claim only_changes_hold(old self, self, order)

  liters = min(wanted, @free)
  if liters > 0 {
    @holds[order] = @held_for(order) + liters
    @free -= liters
  }

  liters
}

// Makes some of an order's wood free again.
pub fn Stack.give_back(edit self, order: OrderId, liters: Liters) {
  proved require liters <= @held_for(order)
  claim @held_for(order) == (old self).held_for(order) - liters and @free == old @free + liters
  claim only_changes_hold(old self, self, order)

  left = @held_for(order) - liters
  if left == 0 { @holds.swap_remove(order) } else { @holds[order] = left }
  @free += liters
}

// An order's wood leaves the yard.
pub fn Stack.sell(edit self, order: OrderId) {
  claim @held_for(order) == 0 and @built == old @built and @free == old @free
  claim @sold == old @sold + (old self).held_for(order)
  claim every other: OrderId {
    if other != order { @held_for(other) == (old self).held_for(other) }
  }

  @sold += @held_for(order)
  @holds.swap_remove(order)
}

spec fn only_changes_hold(before: Stack, after: Stack, order: OrderId) -> Bool {
  after.built == before.built and after.sold == before.sold and every other: OrderId {
    if other != order { after.held_for(other) == before.held_for(other) }
  }
}

// What a stack holds for the orders that are numbered below `end`.
pub spec fn held_below(stack: Stack, end: Int) -> Int {
  stack.holds.entry_list().sum(hold => if hold.key < end { hold.value } else { 0 })
}

pub proof fn one_more_hold(stack: Stack, order: OrderId) {
  claim held_below(stack, order + 1) == held_below(stack, order) + stack.held_for(order)
}

pub proof fn holding_frees_nothing(before: Stack, after: Stack, order: OrderId) {
  require only_changes_hold(before, after, order) and before.held_for(order) == 0
  claim after.free <= before.free

  end = (1 << 56) + 1  // This is past every order's number.
  holds_no_less(before, after, end)

  // Each count takes in every hold, and what's neither held nor sold is free.
  prove held_below(after, end) == after.holds.values().sum()
  prove held_below(before, end) == before.holds.values().sum()  // And so it was before.
}

proof fn holds_no_less(before: Stack, after: Stack, end: Int) {
  require 0 <= end <= (1 << 56) + 1
  require every order: OrderId { before.held_for(order) <= after.held_for(order) }
  claim held_below(before, end) <= held_below(after, end)

  if end > 0 {
    holds_no_less(before, after, end - 1)
    one_more_hold(before, end - 1)
    one_more_hold(after, end - 1)  // This side grows by at least as much.
  }
}

test "a stack gives its last liter and no more" {
  var stack = Stack.new(1000)
  expect stack.hold(1, 999) == 999
  expect stack.hold(2, 5) == 1
  expect stack.hold(3, 5) == 0 and not stack.holds.has(3)
}

test "wood that's given back can be promised again, but wood that's sold can't" {
  var stack = Stack.new(1000)
  expect stack.hold(1, 1000) == 1000
  stack.give_back(1, 400)
  stack.sell(1)
  expect stack.sold == 600
  expect stack.hold(2, 1000) == 400
}
