// What the sweeps mean: whole stacks of cubes, each with a level at every site. There are no bits,
// bands or threads here. The fast code is proved to agree with it.
//
// A turn is the tossing of one sublattice. Like times, turns count backward: turn 3 * time is the
// first of that time's sweep, and turn 1 is the last of all. A stack "at turn n" is about to take
// it.
import ../coins { Coins, Time }
import ../flip { Neighbors, Patch, after_toss, is_step, is_tiled, order_is_kept }
import ../hexagon { Site, lowest_level }
import ../layout { Layout }

// A stack to start from. Any other than the first two lists its levels, by x and y.
pub spec type Shape = empty | full | other(SpecMap<(Int, Int), Int>)

// A stack that's shuffled from `start` on.
pub spec data Shuffle { layout: Layout, coins: Coins, stack: Shape, start: Int }

// The level of a site at that turn.
pub spec fn Shuffle.level(self, turn: Int, x: Int, y: Int) -> Int {
  opaque

  decreases (max(3 * @start - turn, 0), 0)

  if turn >= 3 * @start {
    return match @stack {
      :empty => lowest_level(x, y)
      :full => @layout.room.highest_level(x, y)
      :other(levels) => levels.get((x, y)) else 0
    }
  }

  if not @tosses(turn + 1, x, y) { return @level(turn + 1, x, y) }
  after_toss(@patch(turn + 1, x, y), @is_heads(turn + 1, x, y)).own
}

pub spec fn Shuffle.patch(self, turn: Int, x: Int, y: Int) -> Patch {
  decreases (max(3 * @start - turn, 0), 1)

  Patch {
    own: @level(turn, x, y),
    ahead: Neighbors {
      i: @level(turn, x + 1, y),
      j: @level(turn, x, y + 1),
      k: @level(turn, x - 1, y - 1),
    },
    behind: Neighbors {
      i: @level(turn, x - 1, y),
      j: @level(turn, x, y - 1),
      k: @level(turn, x + 1, y + 1),
    },
  }
}

// Whether the turn is this site's. A wall never has one.
pub spec fn Shuffle.tosses(self, turn: Int, x: Int, y: Int) -> Bool {
  @layout.room.surrounds(x, y) and (turn + x + y).floor_mod(3) == 0
}

// The coin doesn't depend on the stack or the start.
pub spec fn Shuffle.is_heads(self, turn: Int, x: Int, y: Int) -> Bool {
  has_bit(@coins.tossed(turn, @layout.number(x, y)), y.floor_mod(64))
}

// Whether the levels at that turn are those of a stack of cubes in the box.
pub spec fn Shuffle.is_stack(self, turn: Int) -> Bool {
  opaque
  every x in -@layout.room.c..@layout.room.a + 1 {
    every y in -@layout.room.c..@layout.room.b + 1 { @fits(turn, x, y) }
  }
}

// The site is a point of the box, and each step ahead from it follows or crosses a tile.
pub spec fn Shuffle.fits(self, turn: Int, x: Int, y: Int) -> Bool {
  opaque
  (room, own) = (@layout.room, @level(turn, x, y))
  if not room.contains(x, y) { return true }
  lowest_level(x, y) <= own <= room.highest_level(x, y)
    and (own - x - y).floor_mod(3) == 0
    and (not room.contains(x + 1, y) or is_step(own, @level(turn, x + 1, y)))
    and (not room.contains(x, y + 1) or is_step(own, @level(turn, x, y + 1)))
    and (not room.contains(x - 1, y - 1) or is_step(own, @level(turn, x - 1, y - 1)))
}

pub spec fn Shuffle.starts_as_stack(self) -> Bool {
  @stack is :empty | :full or @is_stack(3 * @start)
}

// Whether it's nowhere above the other one, at that turn.
pub spec fn Shuffle.is_below(self, other: Shuffle, turn: Int) -> Bool {
  opaque
  room = @layout.room
  every x in -room.c..room.a + 1 {
    every y in -room.c..room.b + 1 {
      if room.contains(x, y) { @level(turn, x, y) <= other.level(turn, x, y) }
    }
  }
}

// A stack stays a stack, so its tiles cover the room at every turn.
pub proof fn stays_a_stack(shuffle: Shuffle, turn: Int) {
  require shuffle.starts_as_stack()
  decreases max(3 * shuffle.start - turn, 0)

  claim shuffle.is_stack(turn)

  spec room = shuffle.layout.room
  if turn < 3 * shuffle.start { stays_a_stack(shuffle, turn + 1) }
  prove every x in -room.c..room.a + 1 {
    every y in -room.c..room.b + 1 { shuffle.fits(turn, x, y) }
  } by {
    if turn < 3 * shuffle.start { still_fits(shuffle, turn, x, y) }
  }
}

pub proof fn site_fits(shuffle: Shuffle, turn: Int, x: Int, y: Int) {
  require shuffle.is_stack(turn)

  claim shuffle.fits(turn, x, y)
}

pub proof fn patch_is_tiled(shuffle: Shuffle, turn: Int, x: Int, y: Int) {
  require shuffle.is_stack(turn), shuffle.layout.room.surrounds(x, y)

  claim is_tiled(shuffle.patch(turn, x, y))
}

// A site that moves is still in the box, since its neighbors are.
proof fn stays_in_box(shuffle: Shuffle, turn: Int, x: Int, y: Int, heads: Bool) {
  require shuffle.is_stack(turn), shuffle.layout.room.surrounds(x, y)

  spec own = after_toss(shuffle.patch(turn, x, y), heads).own
  claim lowest_level(x, y) <= own <= shuffle.layout.room.highest_level(x, y)
}

// What a turn does to one site, and how it's left with its neighbors.
pub proof fn one_toss(shuffle: Shuffle, turn: Int, x: Int, y: Int) {
  require shuffle.is_stack(turn + 1), turn < 3 * shuffle.start

  spec own = shuffle.level(turn, x, y)
  spec was = shuffle.patch(turn + 1, x, y)
  claim if shuffle.tosses(turn + 1, x, y) {
    own == after_toss(was, shuffle.is_heads(turn + 1, x, y)).own
      and is_tiled(Patch { ..was, own })
      and lowest_level(x, y) <= own <= shuffle.layout.room.highest_level(x, y)
      and (own - was.own).floor_mod(3) == 0
  } else {
    own == was.own
  }

  if shuffle.tosses(turn + 1, x, y) {
    patch_is_tiled(shuffle, turn + 1, x, y)
    stays_in_box(shuffle, turn + 1, x, y, shuffle.is_heads(turn + 1, x, y))
  }
}

proof fn still_fits(shuffle: Shuffle, turn: Int, x: Int, y: Int) {
  require shuffle.is_stack(turn + 1), turn < 3 * shuffle.start

  claim shuffle.fits(turn, x, y)

  site_fits(shuffle, turn + 1, x, y)

  // At most one end of each step moves, and only if the step still fits afterward.
  one_toss(shuffle, turn, x, y)
  one_toss(shuffle, turn, x + 1, y)
  one_toss(shuffle, turn, x, y + 1)
  one_toss(shuffle, turn, x - 1, y - 1)
}

// Under the same coins, a stack that's below another stays below it.
pub proof fn stays_below(lower: Shuffle, upper: Shuffle, since: Int, turn: Int) {
  require lower.layout == upper.layout, lower.coins == upper.coins
  require lower.starts_as_stack(), upper.starts_as_stack()
  require turn <= since <= 3 * min(lower.start, upper.start), lower.is_below(upper, since)
  decreases since - turn

  claim lower.is_below(upper, turn)

  if turn == since { return }
  stays_below(lower, upper, since, turn + 1)
  stays_a_stack(lower, turn + 1)
  stays_a_stack(upper, turn + 1)
  spec room = lower.layout.room
  prove every x in -room.c..room.a + 1 {
    every y in -room.c..room.b + 1 {
      if room.contains(x, y) { lower.level(turn, x, y) <= upper.level(turn, x, y) }
    }
  } by {
    site_stays_below(lower, upper, turn, x, y)
  }

  unfold lower.is_below(upper, turn)
}

proof fn site_stays_below(lower: Shuffle, upper: Shuffle, turn: Int, x: Int, y: Int) {
  require lower.layout == upper.layout, lower.coins == upper.coins
  require turn < 3 * min(lower.start, upper.start), lower.layout.room.contains(x, y)
  require lower.is_stack(turn + 1), upper.is_stack(turn + 1), lower.is_below(upper, turn + 1)

  claim lower.level(turn, x, y) <= upper.level(turn, x, y)

  // The site and its neighbors were in order, and at most the site has moved.
  unfold lower.is_below(upper, turn + 1)
  unfold lower.level(turn, x, y)
  unfold upper.level(turn, x, y)
  if lower.tosses(turn + 1, x, y) {
    patch_is_tiled(lower, turn + 1, x, y)
    patch_is_tiled(upper, turn + 1, x, y)

    // Their levels here differ by whole cubes.
    prove (upper.level(turn + 1, x, y) - lower.level(turn + 1, x, y)) % 3 == 0 by {
      site_fits(lower, turn + 1, x, y)
      site_fits(upper, turn + 1, x, y)
    }

    // Both stacks toss the same coin here.
    spec (low, high) = (lower.patch(turn + 1, x, y), upper.patch(turn + 1, x, y))
    order_is_kept(low, high, lower.is_heads(turn + 1, x, y))
  }
}

// Any stack at all, from this start or an earlier one, stays between the empty and the full one.
pub proof fn is_sandwiched(shuffle: Shuffle, start: Int, turn: Int) {
  require shuffle.starts_as_stack(), start <= shuffle.start, turn <= 3 * start

  spec empty = Shuffle { ..shuffle, stack: :empty, start }
  spec full = Shuffle { ..shuffle, stack: :full, start }
  claim empty.is_below(shuffle, turn) and shuffle.is_below(full, turn)

  // It starts between them, and can cross neither.
  stays_a_stack(shuffle, 3 * start)
  spec room = shuffle.layout.room
  prove every x in -room.c..room.a + 1 {
    every y in -room.c..room.b + 1 {
      if room.contains(x, y) {
        empty.level(3 * start, x, y)
          <= shuffle.level(3 * start, x, y)
          <= full.level(3 * start, x, y)
      }
    }
  } by {
    site_fits(shuffle, 3 * start, x, y)
  }

  unfold empty.is_below(shuffle, 3 * start)
  unfold shuffle.is_below(full, 3 * start)
  stays_below(empty, shuffle, 3 * start, turn)
  stays_below(shuffle, full, 3 * start, turn)
}

// The lower stack never rises above the upper one.
pub proof fn lower_stays_lower(layout: Layout, coins: Coins, start: Time, turn: Int) {
  require turn <= 3 * start

  spec lower = Shuffle { layout, coins, stack: :empty, start }
  claim lower.is_below(Shuffle { ..lower, stack: :full }, turn)

  is_sandwiched(lower, start, turn)
}

// A site has one turn in each sweep. Its coin there is the one for that time and site, whatever the
// stack or the start. So it's the coin that `no_coin_is_shared` speaks of.
pub proof fn coin_is_the_sites_own(shuffle: Shuffle, time: Time, site: Site) {
  require shuffle.layout.room.surrounds(site.x, site.y)

  spec place = shuffle.layout.place(site)
  spec turn = 3 * time - place.sublattice
  claim every other in 3 * time - 2..3 * time + 1 {
    shuffle.tosses(other, site.x, site.y) == (other == turn)
  }

  claim shuffle.is_heads(turn, site.x, site.y)
    == has_bit(shuffle.coins.at(time, place.sublattice, place.word).coins(), place.bit)
}
