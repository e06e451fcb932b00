// Which sites are held still, because a kept tile or a fixture has a corner there.
import ./chart { Chart }
import ./layout { Lanes, Layout, Sublattice, lanes }

// The planes have a bit for each site that's free to flip, and a group of zeros at each end.
pub type Pins { pub readonly are_used: Bool, planes: [List<u64>; 3] }

// The walls need no pins, so a room with no marks is swept without reading any.
pub fn Pins.unused() -> Pins { Pins { are_used: false, planes: [[], [], []] } }

pub fn Pins.around(kept: Chart, layout: Layout) -> Pins {
  [first, second, third] = layout.pack(site => kept.is_bare_around(site)).planes
  Pins { are_used: true, planes: [padded(first), padded(second), padded(third)] }
}

fn padded(plane: [u64]) -> List<u64> {
  var words = List.filled(plane.size + 2 * lanes, u64(0))
  words[lanes..][..plane.size].copy_from(plane)
  words
}

// Which sites are free, in the group that's `at` words on from `first_word`. A band's groups can be
// outside the planes, where none are.
pub inline fn Pins.free_lanes(self, sublattice: Sublattice, first_word: Int, at: Size) -> Lanes {
  plane = @planes[sublattice][..]
  var free = [u64(0); lanes]
  if -lanes - at <= first_word <= plane.size - 2 * lanes - at {
    words = plane[first_word + at + lanes..][..lanes]
    for lane in 0..lanes { free[lane] = words[lane] }
  }

  free
}

// Which of a word's sites are free. The word is named by 3 * word + sublattice.
pub spec fn Pins.free(self, number: Int) -> u64 {
  opaque
  if not @are_used { return u64.max_value() }
  @planes[number.floor_mod(3)].get(number.floor_div(3) + lanes) else 0
}
