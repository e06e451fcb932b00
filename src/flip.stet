// The move: adding or removing one cube, which flips the three tiles around a site.
//
// A stack is stored as one bit for each site, which says whether its level is odd.

// The bits of 64 sites' neighbors in three directions, each lined up with its own site's.
pub data Neighbors { i: u64, j: u64, k: u64 }

// Returns the new bits of 64 sites. A site can flip if the three neighbors ahead of it agree, and
// the three behind all differ from those. It then has a cube if its coin is 1, and none if it's 0.
// The coin has to choose the outcome, and not whether to flip, or two stacks could pass each other.
pub inline fn flip(own: u64, ahead: Neighbors, behind: Neighbors, movable: u64, coins: u64) -> u64 {
  can_flip = movable & agree(ahead) & agree(behind) & (ahead.i ^ behind.i)
  own ^ (can_flip & (own ^ behind.i ^ coins))
}

inline fn agree(three: Neighbors) -> u64 { ~((three.i ^ three.j) | (three.i ^ three.k)) }
