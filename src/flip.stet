// The move: adding or removing one cube, which flips the three tiles around a site.
//
// A stack is stored as one bit for each step along the i axis. It's 1 if the step follows grout,
// which is the side of a tile, and 0 if it crosses a tile or is outside the room.

// For 64 sites, the steps along i that arrive at them and that leave them.
pub data Steps { arriving: u64, leaving: u64 }

// The parallel steps that pass those sites, in the rows before and after theirs.
pub data Flanks { before: u64, after: u64 }

// Returns the sites' new steps. A site can flip if both flanks are grout and just one of its own
// steps is, and flipping swaps those. It then has a cube if its coin is 1, and none if it's 0.
// The coin has to choose the outcome, and not whether to flip, or two stacks could pass each other.
pub inline fn flip(own: Steps, flanks: Flanks, coins: u64) -> Steps {
  claim every bit in 0..64 {
    has(result.arriving, bit)
      == if swaps(own, flanks, coins, bit) { has(own.leaving, bit) } else { has(own.arriving, bit) }
  } by bits

  claim every bit in 0..64 {
    has(result.leaving, bit)
      == if swaps(own, flanks, coins, bit) { has(own.arriving, bit) } else { has(own.leaving, bit) }
  } by bits

  swapped = (own.arriving ^ coins) & flanks.after & flanks.before
  arriving = (swapped & own.leaving) | (~swapped & own.arriving)
  Steps { arriving, leaving: arriving ^ own.arriving ^ own.leaving }
}

spec fn has(word: u64, bit: Int) -> Bool { 0 <= bit < 64 and (word >> bit) & 1 == 1 }

spec fn swaps(own: Steps, flanks: Flanks, coins: u64, bit: Int) -> Bool {
  has(flanks.before, bit) and has(flanks.after, bit) and has(own.arriving, bit) != has(coins, bit)
}

// The rest of this file says what the move means for real cubes, and proves that the bits agree.

// The levels of the three sites that are one step away along each axis.
pub spec data Neighbors { i: Int, j: Int, k: Int }

// The levels of a site and of its six neighbors.
pub spec data Patch { own: Int, ahead: Neighbors, behind: Neighbors }

// A step ahead goes up by 1 along the side of a tile, or down by 2 across a tile.
pub spec fn is_step(from: Int, to: Int) -> Bool { to == from + 1 or to == from - 2 }

// Whether it could be part of a stack. The three steps around a triangle add up to nothing, so just
// one of them is across a tile: each of the six triangles is covered once.
pub spec fn is_tiled(patch: Patch) -> Bool {
  (own, ahead, behind) = (patch.own, patch.ahead, patch.behind)
  is_step(own, ahead.i)
    and is_step(own, ahead.j)
    and is_step(own, ahead.k)
    and is_step(behind.i, own)
    and is_step(behind.j, own)
    and is_step(behind.k, own)
    and is_step(ahead.i, behind.j)
    and is_step(ahead.i, behind.k)
    and is_step(ahead.j, behind.i)
    and is_step(ahead.j, behind.k)
    and is_step(ahead.k, behind.i)
    and is_step(ahead.k, behind.j)
}

// Heads adds a cube and tails removes one, if what's left is still a stack.
pub spec fn after_toss(patch: Patch, heads: Bool) -> Patch {
  moved = Patch { ..patch, own: if heads { patch.own + 3 } else { patch.own - 3 } }
  if is_tiled(moved) { moved } else { patch }
}

spec fn is_grout(from: Int, to: Int) -> Bool { to == from + 1 }

spec fn stores(own: Steps, bit: Int, patch: Patch) -> Bool {
  has(own.arriving, bit) == is_grout(patch.behind.i, patch.own)
    and has(own.leaving, bit) == is_grout(patch.own, patch.ahead.i)
}

// In each of its 64 bits, `flip` makes exactly that move.
pub proof fn flip_moves_a_cube(own: Steps, flanks: Flanks, coins: u64, bit: Int, patch: Patch) {
  require 0 <= bit < 64, is_tiled(patch), stores(own, bit, patch)
  require has(flanks.before, bit) == is_grout(patch.ahead.k, patch.behind.j)
  require has(flanks.after, bit) == is_grout(patch.ahead.j, patch.behind.k)

  claim stores(flip(own, flanks, coins), bit, after_toss(patch, has(coins, bit)))
}

// A site on a wall has a flank outside the room, or has the wall's own grout for both its steps.
pub proof fn flip_leaves_a_wall(own: Steps, flanks: Flanks, coins: u64, bit: Int) {
  require 0 <= bit < 64
  require not has(flanks.before, bit)
    or not has(flanks.after, bit)
    or (has(own.arriving, bit) and has(own.leaving, bit))

  claim has(flip(own, flanks, coins).arriving, bit) == has(own.arriving, bit)
  claim has(flip(own, flanks, coins).leaving, bit) == has(own.leaving, bit)
}

// A site's levels in any two stacks differ by whole cubes, which is a multiple of 3.
spec fn is_under(lower: Patch, upper: Patch) -> Bool {
  (upper.own - lower.own) % 3 == 0
    and lower.own <= upper.own
    and are_under(lower.ahead, upper.ahead)
    and are_under(lower.behind, upper.behind)
}

spec fn are_under(lower: Neighbors, upper: Neighbors) -> Bool {
  lower.i <= upper.i and lower.j <= upper.j and lower.k <= upper.k
}

// The same coin never lifts the lower stack above the upper one.
pub proof fn order_is_kept(lower: Patch, upper: Patch, heads: Bool) {
  require is_tiled(lower), is_tiled(upper), is_under(lower, upper)

  claim is_under(after_toss(lower, heads), after_toss(upper, heads))
}

// If two stacks differ only at this site, heads takes both to the higher and tails to the lower. So
// a fair coin favors neither.
pub proof fn the_move_is_fair(lower: Patch, upper: Patch) {
  require is_tiled(lower), is_tiled(upper), lower.own < upper.own
  require lower.ahead == upper.ahead, lower.behind == upper.behind

  claim after_toss(lower, true) == upper and after_toss(upper, true) == upper
  claim after_toss(lower, false) == lower and after_toss(upper, false) == lower
}

// An example, which shows that those conditions can be met: the corner of an empty box takes a
// cube.
pub proof fn a_corner_takes_a_cube(corner: Patch) {
  require corner.own == 0
  require corner.ahead == Neighbors { i: 1, j: 1, k: 1 },
    corner.behind == Neighbors { i: 2, j: 2, k: 2 }

  claim is_tiled(corner)
    and after_toss(corner, true).own == 3
    and after_toss(corner, false).own == 0
}
