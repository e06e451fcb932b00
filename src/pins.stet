// Which sites are held still, because a kept tile or a fixture has a corner there.
import ./chart { Chart }
import ./hexagon { Site }
import ./layout { Lanes, Layout, Sublattice, lanes, padded }

// The planes have a bit for each site that's free to flip, and a group of zeros at each end.
pub type Pins { pub readonly are_used: Bool, planes: [List<u64>; 3] }
  claim every plane in @planes { is_padded(plane) }

// The walls need no pins, so a room with no marks is swept without reading any.
pub fn Pins.unused() -> Pins {
  claim not result.are_used

  Pins { are_used: false, planes: [[], [], []] }
}

pub fn Pins.around(kept: Chart, layout: Layout) -> Pins {
  proved require layout.room == kept.room
  claim result.hold_the_walls(layout)

  // Just the sites that have bare floor all around them are free.
  claim every site: Site {
    if kept.room.has(site) {
      has_bit(result.free(layout.number(site.x, site.y)), site.y.floor_mod(64))
        == kept.is_bare_around(site)
    }
  } by {
    layout.finds_row(site.x, site.y)
  }

  free = layout.pack(site => kept.is_bare_around(site))
  size = layout.plane_size() + 2 * lanes
  pins = Pins {
    are_used: true,
    planes: [
      padded(free.planes[0], lanes, size),
      padded(free.planes[1], lanes, size),
      padded(free.planes[2], lanes, size),
    ],
  }

  prove every number: Int { pins.free(number) == free.word(number) }
  prove every number: Int { is_movable(layout, number) or free.word(number) == 0 } by {
    prove every bit in 0..64 {
      is_movable(layout, number) or not has_bit(free.word(number), bit)
    } by {
      if layout.row_at(number, bit) is some(y) {
        layout.is_movable(number - layout.number(0, y), y)
      }
    }
  }

  pins
}

// Which sites are free, in the group that's `at` words on from `first_word`. A band's groups can be
// outside the planes, where none are.
pub inline fn Pins.free_lanes(self, sublattice: Sublattice, first_word: Int, at: Size) -> Lanes {
  proved require @are_used
  claim @are_free(sublattice, first_word + at, result)

  plane = @planes[sublattice][..]
  var free = [u64(0); lanes]
  if -lanes - at <= first_word <= plane.size - 2 * lanes - at {
    words = plane[first_word + at + lanes..][..lanes]
    for lane in 0..lanes { free[lane] = words[lane] }
  }

  free
}

spec fn is_padded(plane: [u64]) -> Bool {
  every at, word in plane { lanes <= at < plane.size - lanes or word == 0 }
}

// Which of a word's sites are free. The word is named by 3 * word + sublattice.
pub spec fn Pins.free(self, number: Int) -> u64 {
  opaque
  if not @are_used { return u64.max_value() }
  @planes[number.floor_mod(3)].get(number.floor_div(3) + lanes) else 0
}

// Whether these are the free sites of the group that starts at this word.
pub spec fn Pins.are_free(self, sublattice: Int, word: Int, group: Lanes) -> Bool {
  opaque
  every lane in 0..lanes { group[lane] == @free(3 * (word + lane) + sublattice) }
}

pub proof fn Pins.lane_is_free(self, sublattice: Int, word: Int, group: Lanes, lane: Int) {
  require @are_free(sublattice, word, group), 0 <= lane < lanes

  claim group[lane] == @free(3 * (word + lane) + sublattice)
}

// Whether every free site is in the words that the bands sweep.
pub spec fn Pins.hold_the_walls(self, layout: Layout) -> Bool {
  opaque
  @are_used and every number: Int { is_movable(layout, number) or @free(number) == 0 }
}

pub proof fn Pins.none_is_free_beyond(self, layout: Layout, number: Int) {
  require @hold_the_walls(layout)

  claim is_movable(layout, number) or @free(number) == 0
}

spec fn is_movable(layout: Layout, number: Int) -> Bool {
  3 * layout.movable_span().start <= number < 3 * layout.movable_span().end
}
