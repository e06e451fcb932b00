// The plain version, which the fast code is compared with: a height for each column of cubes, and
// one cube at a time. It only shares the coins with the program.
import random
import ./coins { Coins }
import ./floor { Floor, Tile }
import ./hexagon { Axis, Hexagon, Site }
import ./layout { Bits, Layout }

pub data Stack { room: Hexagon, heights: List<List<Int>> }

pub fn Stack.level_with(room: Hexagon, height: Int) -> Stack {
  Stack { room, heights: List.filled(room.a, List.filled(room.b, height)) }
}

// A bumpy stack, which has sites that can flip all over it.
pub fn Stack.bumpy(room: Hexagon, seed: u64) -> Stack {
  var stack = Stack.level_with(room, 0), rng = random.new(seed)
  for i in 0..room.a {
    for j in 0..room.b {
      slope = room.c - room.c * (i + j) / (room.a + room.b)
      ceiling = min(stack.height(i - 1, j), stack.height(i, j - 1))
      stack.heights[i][j] = (slope - rng.below(2)).clamp(0, ceiling)
    }
  }

  stack
}

// The box acts as full columns behind the stack, and empty ones in front.
fn Stack.height(self, i: Int, j: Int) -> Int {
  if i < 0 or j < 0 { @room.c } else if i >= @room.a or j >= @room.b { 0 } else { @heights[i][j] }
}

// Each cube that could be added or removed is there afterward if its coin is heads, unless
// its site is pinned.
pub fn Stack.sweep(edit self, seed: u64, time: Int, pinned: Set<Site> = Set()) {
  layout = Layout.new(@room)
  coins = Coins.new(seed, layout)
  for turn in 0..3 {
    for i in 0..@room.a {
      for j in 0..@room.b {
        height = @heights[i][j]
        can_add = height < min(@height(i - 1, j), @height(i, j - 1))
          and not pinned.has(Site { x: i - height, y: j - height })
        can_remove = height > max(@height(i + 1, j), @height(i, j + 1))
          and not pinned.has(Site { x: i - height + 1, y: j - height + 1 })
        if can_add and (i + j + height) % 3 == turn {
          if is_heads(layout, coins, time, i, j, height) { @heights[i][j] += 1 }
        } else if can_remove and (i + j + height - 1) % 3 == turn {
          if not is_heads(layout, coins, time, i, j, height - 1) { @heights[i][j] -= 1 }
        }
      }
    }
  }
}

fn is_heads(layout: Layout, coins: Coins, time: Int, i: Int, j: Int, k: Int) -> Bool {
  place = layout.place(Site { x: i - k, y: j - k })
  (coins.of_word(time, place.sublattice, place.word) >> place.bit) & 1 == 1
}

pub fn Stack.is_nowhere_above(self, other: Stack) -> Bool {
  every i in 0..@room.a {
    every j in 0..@room.b { @heights[i][j] <= other.heights[i][j] }
  }
}

// Follows the line of sight through the site, from the back of the box, until it leaves the cubes.
pub fn Stack.level(self, site: Site) -> Int {
  var k = max(0, max(-site.x, -site.y))
  while k < @height(site.x + k, site.y + k) { k += 1 }
  site.x + site.y + 3 * k
}

pub fn Stack.has_grout(self, site: Site) -> Bool {
  @room.has(site.ahead(:i)) and @level(site.ahead(:i)) == @level(site) + 1
}

pub fn Stack.bits(self) -> Bits { Layout.new(@room).pack(site => @has_grout(site)) }

pub fn Stack.floor(self) -> Floor { Floor.of(@room, site => @has_grout(site)) }

// The faces that can be seen, each by its corner that is nearest to the viewer.
pub fn Stack.faces(self) -> Set<Tile> {
  var faces = Set<Tile>()
  for i in 0..@room.a {
    for j in 0..@room.b { faces.add(face(i + 1, j + 1, @heights[i][j], :k)) }
  }

  for k in 0..@room.c {
    for j in 0..@room.b {
      faces.add(face(@heights.count(row => row[j] > k), j + 1, k + 1, :i))
    }

    for i in 0..@room.a {
      faces.add(face(i + 1, @heights[i].count(top => top > k), k + 1, :j))
    }
  }

  faces
}

fn face(i: Int, j: Int, k: Int, axis: Axis) -> Tile {
  Tile { from: Site { x: i - k, y: j - k }, axis }
}

pub fn couple_from_the_past(room: Hexagon, seed: u64) -> Stack {
  var start = 1
  loop {
    var lower = Stack.level_with(room, 0), upper = Stack.level_with(room, room.c)
    for time in reverse 1..start + 1 {
      lower.sweep(seed, time)
      upper.sweep(seed, time)
    }

    if lower == upper { return lower }
    start *= 2
  }
}

pub fn tiles(floor: Floor) -> List<Tile> {
  var all = List<Tile>()
  for axis in Axis.all { floor.each_tile(axis, tile => all.push(tile)) }
  all
}
