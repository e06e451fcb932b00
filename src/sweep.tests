import random
import ./hexagon { Site }
import ./pair { Pair }
import ./plain { Stack }
import ./unbanded

type Small = Int where 1 <= it <= 6

// Runs both versions, and compares every bit after each sweep.
fn check_sweeps(take lower: Stack, take upper: Stack, seed: u64, count: Size) {
  sweeper = Sweeper.new(lower.room, seed)
  var pair = Pair { lower: lower.bits(), upper: upper.bits() }
  for time in reverse 1..count + 1 {
    unbanded.sweep_whole(sweeper, edit pair, time)
    lower.sweep(seed, time)
    upper.sweep(seed, time)
    expect pair == Pair { lower: lower.bits(), upper: upper.bits() }
    expect lower.is_nowhere_above(upper)
  }
}

test "sweeps match the plain version, and the lower stack stays lower" (
  a: Small,
  b: Small,
  c: Small,
  seed: u64,
) {
  room = Hexagon { a, b, c }
  check_sweeps(Stack.level_with(room, 0), Stack.level_with(room, c), seed, 40)
}

test "sweeps match the plain version when rows take several words, or wrap around a word's bits" {
  (a, b, c) = each((63, 64, 64), (64, 64, 64), (2, 150, 3), (3, 2, 150), (260, 64, 5))
  room = Hexagon { a, b, c }
  check_sweeps(Stack.level_with(room, 0), Stack.bumpy(room, 1), 7, 2)
  check_sweeps(Stack.bumpy(room, 2), Stack.level_with(room, c), 8, 2)
}

test "sweeps match the plain version around kept tiles, whose corners never flip" {
  (a, b, c) = each((3, 4, 5), (9, 8, 7), (64, 64, 64), (2, 150, 3))
  var stack = Stack.bumpy(Hexagon { a, b, c }, 1), rng = random.new(2)
  var kept = Chart.new(stack.room), pinned = Set<Site>()
  for tile in stack.faces() {
    if rng.below(10) == 0 {
      kept.lay(tile)
      pinned.extend(tile.corners())
    }
  }

  sweeper = Sweeper.around(kept, 7)
  var pair = Pair { lower: stack.bits(), upper: stack.bits() }
  for time in reverse 1..6 {
    unbanded.sweep_whole(sweeper, edit pair, time)
    stack.sweep(7, time, pinned)
    expect pair == Pair { lower: stack.bits(), upper: stack.bits() }
  }
}

// Nothing marks the walls, so they'd move if a flank outside the room shared a bit with a step
// inside.
test "only the sites inside the walls can ever flip, even in a room that only just fits its stride" {
  (a, b, c) =
    each((63, 64, 64), (1, 200, 62), (62, 200, 1), (126, 1, 70), (255, 64, 2), (254, 99, 1))
  room = Hexagon { a, b, c }
  layout = Layout.new(room)
  steps = layout.pack(site => room.has(site.ahead(:i)))
  room.each_site(site => {
    has_flanks = steps.has(layout.place(site.ahead(:j))) and steps.has(layout.place(site.ahead(:k)))
    is_between_ends = room.first_x(site.y) < site.x < room.last_x(site.y)
    expect is_between_ends or not has_flanks
  })
}
