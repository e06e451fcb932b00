// The move: adding or removing one cube, which flips the three tiles around a site.
//
// A stack is stored as one bit for each site, which says whether its level is odd.

// The bits of 64 sites' neighbors in three directions, each lined up with its own site's.
pub data Neighbors { i: u64, j: u64, k: u64 }

// Returns the new bits of 64 sites. A site can flip if the three neighbors ahead of it agree, and
// the three behind all differ from those. It then has a cube if its coin is 1, and none if it's 0.
// The coin has to choose the outcome, and not whether to flip, or two stacks could pass each other.
pub inline fn flip(own: u64, ahead: Neighbors, behind: Neighbors, movable: u64, coins: u64) -> u64 {
  claim every bit in 0..64 {
    has(result, bit)
      == if has(movable, bit) and alternates(ahead, behind, bit) {
        has(coins, bit) == has(ahead.i, bit)
      } else {
        has(own, bit)
      }
  } by bits

  can_flip = movable & agree(ahead) & agree(behind) & (ahead.i ^ behind.i)
  own ^ (can_flip & (own ^ behind.i ^ coins))
}

inline fn agree(three: Neighbors) -> u64 { ~((three.i ^ three.j) | (three.i ^ three.k)) }

spec fn has(word: u64, bit: Int) -> Bool { 0 <= bit < 64 and (word >> bit) & 1 == 1 }

spec fn alternates(ahead: Neighbors, behind: Neighbors, bit: Int) -> Bool {
  odd = has(ahead.i, bit)
  are(ahead, bit, odd, odd, odd) and are(behind, bit, not odd, not odd, not odd)
}

spec fn are(three: Neighbors, bit: Int, i: Bool, j: Bool, k: Bool) -> Bool {
  has(three.i, bit) == i and has(three.j, bit) == j and has(three.k, bit) == k
}

// The rest of this file says what the move means for real cubes, and proves that the bits agree.

pub spec data Levels { i: Int, j: Int, k: Int }

// The levels of a site and of its six neighbors.
pub spec data Patch { own: Int, ahead: Levels, behind: Levels }

// A step ahead goes up by 1 along the side of a tile, or down by 2 across a tile.
spec fn is_step(from: Int, to: Int) -> Bool { to == from + 1 or to == from - 2 }

// Whether it could be part of a stack. The three steps around a triangle add up to nothing, so just
// one of them is across a tile: each of the six triangles is covered once.
pub spec fn is_tiled(patch: Patch) -> Bool {
  (own, ahead, behind) = (patch.own, patch.ahead, patch.behind)
  is_step(own, ahead.i)
    and is_step(own, ahead.j)
    and is_step(own, ahead.k)
    and is_step(behind.i, own)
    and is_step(behind.j, own)
    and is_step(behind.k, own)
    and is_step(ahead.i, behind.j)
    and is_step(ahead.i, behind.k)
    and is_step(ahead.j, behind.i)
    and is_step(ahead.j, behind.k)
    and is_step(ahead.k, behind.i)
    and is_step(ahead.k, behind.j)
}

// Heads adds a cube and tails removes one, if what's left is still a stack.
pub spec fn after_toss(patch: Patch, heads: Bool) -> Patch {
  moved = Patch { ..patch, own: if heads { patch.own + 3 } else { patch.own - 3 } }
  if is_tiled(moved) { moved } else { patch }
}

spec fn is_odd(level: Int) -> Bool { level % 2 != 0 }

spec fn stores(three: Neighbors, bit: Int, levels: Levels) -> Bool {
  are(three, bit, is_odd(levels.i), is_odd(levels.j), is_odd(levels.k))
}

// In each of its 64 bits, `flip` makes exactly that move, and it never moves a wall.
pub proof fn flip_moves_a_cube(
  own: u64,
  ahead: Neighbors,
  behind: Neighbors,
  movable: u64,
  coins: u64,
  bit: Int,
  patch: Patch,
) {
  require 0 <= bit < 64, is_tiled(patch), has(own, bit) == is_odd(patch.own)
  require stores(ahead, bit, patch.ahead), stores(behind, bit, patch.behind)

  claim has(flip(own, ahead, behind, movable, coins), bit)
    == is_odd(if has(movable, bit) { after_toss(patch, has(coins, bit)).own } else { patch.own })
}

// A site's levels in any two stacks differ by whole cubes, which is a multiple of 3.
spec fn is_under(lower: Patch, upper: Patch) -> Bool {
  (upper.own - lower.own) % 3 == 0
    and lower.own <= upper.own
    and are_under(lower.ahead, upper.ahead)
    and are_under(lower.behind, upper.behind)
}

spec fn are_under(lower: Levels, upper: Levels) -> Bool {
  lower.i <= upper.i and lower.j <= upper.j and lower.k <= upper.k
}

// The same coin never lifts the lower stack above the upper one.
pub proof fn order_is_kept(lower: Patch, upper: Patch, heads: Bool) {
  require is_tiled(lower), is_tiled(upper), is_under(lower, upper)

  claim is_under(after_toss(lower, heads), after_toss(upper, heads))
}

// If two stacks differ only at this site, heads takes both to the higher and tails to the lower. So
// a fair coin favors neither.
pub proof fn the_move_is_fair(lower: Patch, upper: Patch) {
  require is_tiled(lower), is_tiled(upper), lower.own < upper.own
  require lower.ahead == upper.ahead, lower.behind == upper.behind

  claim after_toss(lower, true) == upper and after_toss(upper, true) == upper
  claim after_toss(lower, false) == lower and after_toss(upper, false) == lower
}

// An example, which shows that those conditions can be met: the corner of an empty box takes a
// cube.
pub proof fn a_corner_takes_a_cube(corner: Patch) {
  require corner.own == 0
  require corner.ahead == Levels { i: 1, j: 1, k: 1 }, corner.behind == Levels { i: 2, j: 2, k: 2 }

  claim is_tiled(corner)
    and after_toss(corner, true).own == 3
    and after_toss(corner, false).own == 0
}
