// The two stacks that are run side by side. In a whole room they start empty and full. With marks,
// they start as the lowest and highest that fit, which extremes.stet finds.
import ./hexagon { Hexagon, Site }
import ./layout { Bits, Layout }
import ./proofs/cubes { Shuffle }
import ./proofs/grout { has_grout, is_set, packs, word }

// Each stack says which of its steps along the i axis are grout.
pub data Pair { lower: Bits, upper: Bits }

// Every row has `a` steps of grout. They come last in the empty stack, and first in the full one.
pub fn Pair.empty_and_full(layout: Layout) -> Pair {
  claim every shuffle: Shuffle {
    if shuffle.layout == layout and shuffle.stack is :empty | :full {
      packs(
        if shuffle.stack is :empty { result.lower } else { result.upper },
        shuffle,
        3 * shuffle.start,
      )
    }
  } by {
    starts_packed(if shuffle.stack is :empty { result.lower } else { result.upper }, shuffle)
  }

  room = layout.room
  Pair {
    lower: layout.pack(site => has_grout_when_empty(room, site)),
    upper: layout.pack(site => has_grout_when_full(room, site)),
  }
}

fn has_grout_when_empty(room: Hexagon, site: Site) -> Bool {
  0 < room.last_x(site.y) - site.x <= room.a
}

fn has_grout_when_full(room: Hexagon, site: Site) -> Bool { site.x - room.first_x(site.y) < room.a }

proof fn starts_packed(bits: Bits, shuffle: Shuffle) {
  spec layout = shuffle.layout
  spec room = layout.room

  require (shuffle.stack is :empty
      and layout.has_packed(bits, site => has_grout_when_empty(room, site), room.b + 1, 0))
    or (shuffle.stack is :full
      and layout.has_packed(bits, site => has_grout_when_full(room, site), room.b + 1, 0))

  claim packs(bits, shuffle, 3 * shuffle.start)

  spec turn = 3 * shuffle.start
  prove every number in 0..3 * layout.plane_size() {
    bits.word(number) == word(shuffle, turn, number)
  } by {
    prove every bit in 0..64 {
      has_bit(bits.word(number), bit) == is_set(shuffle, turn, number, bit)
    } by {
      if layout.row_at(number, bit) is some(y) {
        first_grout(shuffle, number - layout.number(0, y), y)
      }
    }
  }
}

proof fn first_grout(shuffle: Shuffle, x: Int, y: Int) {
  require shuffle.layout.room.contains(x, y)

  spec room = shuffle.layout.room
  spec is_grout = has_grout(shuffle, 3 * shuffle.start, x, y)
  claim if shuffle.stack is :empty { is_grout == has_grout_when_empty(room, Site { x, y }) }
  claim if shuffle.stack is :full { is_grout == has_grout_when_full(room, Site { x, y }) }
}
