// A floor's tiles are the faces of its stack, so they cover the room exactly.
import ../floor { Floor }
import ../hexagon { Axis, lowest_level }
import ./cubes { Shuffle, site_fits, stays_a_stack }
import ./grout { has_grout }

// Whether the floor has a tile across just those steps that go down by 2, at time zero.
pub spec fn shows(floor: Floor, shuffle: Shuffle) -> Bool {
  opaque
  room = shuffle.layout.room
  floor.room() == room and every y in -room.c..room.b + 1 {
    every x in -room.c..room.a + 1 {
      shows_step(floor, shuffle, x, y, :i)
        and shows_step(floor, shuffle, x, y, :j)
        and shows_step(floor, shuffle, x, y, :k)
    }
  }
}

spec fn shows_step(floor: Floor, shuffle: Shuffle, x: Int, y: Int, axis: Axis) -> Bool {
  (room, next_x, next_y) = (shuffle.layout.room, x + axis.dx, y + axis.dy)
  floor.has_tile(x, y, axis)
    == (room.contains(x, y)
      and room.contains(next_x, next_y)
      and shuffle.level(0, next_x, next_y) == shuffle.level(0, x, y) - 2)
}

// Whether each of the room's triangles is under just one tile, and no tile crosses a wall.
pub spec fn is_exact_cover(floor: Floor) -> Bool {
  opaque
  room = floor.room()
  every y in -room.c..room.b + 1 {
    every x in -room.c..room.a + 1 { is_covered_at(floor, x, y) }
  }
}

// Each triangle is three steps ahead, along i, j and k or along j, i and k. A tile is the triangles
// on both sides of a step.
spec fn is_covered_at(floor: Floor, x: Int, y: Int) -> Bool {
  room = floor.room()
  (along_i, along_j) = (floor.has_tile(x, y, :i), floor.has_tile(x, y, :j))
  back = floor.has_tile(x + 1, y + 1, :k)
  has_ends = room.contains(x, y) and room.contains(x + 1, y + 1)
  (not (has_ends and room.contains(x + 1, y))
      or is_one(along_i, floor.has_tile(x + 1, y, :j), back))
    and (not (has_ends and room.contains(x, y + 1))
      or is_one(along_j, floor.has_tile(x, y + 1, :i), back))
    and (not along_i or (room.contains(x, y - 1) and room.contains(x + 1, y + 1)))
    and (not along_j or (room.contains(x - 1, y) and room.contains(x + 1, y + 1)))
    and (not floor.has_tile(x, y, :k) or (room.contains(x - 1, y) and room.contains(x, y - 1)))
}

spec fn is_one(first: Bool, second: Bool, third: Bool) -> Bool {
  Int(first) + Int(second) + Int(third) == 1
}

// Whether a site's bit is what the wall, or the stack's grout behind it, calls for.
pub spec fn follows_grout(floor: Floor, shuffle: Shuffle, x: Int, y: Int) -> Bool {
  room = shuffle.layout.room
  not room.contains(x, y)
    or floor.is_odd(x, y)
      == if room.contains(x - 1, y) {
        floor.is_odd(x - 1, y) != has_grout(shuffle, 0, x - 1, y)
      } else {
        lowest_level(x, y) % 2 == 1
      }
}

pub spec fn follows_all_grout(floor: Floor, shuffle: Shuffle) -> Bool {
  room = shuffle.layout.room
  floor.room() == room and every y in -room.c..room.b + 1 {
    every x in -room.c..room.a + 1 { follows_grout(floor, shuffle, x, y) }
  }
}

proof fn bit_is_parity(floor: Floor, shuffle: Shuffle, x: Int, y: Int) {
  require shuffle.is_stack(0), follows_all_grout(floor, shuffle)
  decreases max(x + shuffle.layout.room.c + 1, 0)

  claim if shuffle.layout.room.contains(x, y) {
    floor.is_odd(x, y) == (shuffle.level(0, x, y).floor_mod(2) == 1)
  }

  if not shuffle.layout.room.contains(x, y) { return }
  bit_is_parity(floor, shuffle, x - 1, y)
  site_fits(shuffle, 0, x - 1, y)
  site_fits(shuffle, 0, x, y)
}

pub proof fn grout_gives_faces(floor: Floor, shuffle: Shuffle) {
  require shuffle.starts_as_stack(), follows_all_grout(floor, shuffle)

  claim shows(floor, shuffle)

  stays_a_stack(shuffle, 0)
  spec room = shuffle.layout.room
  prove every y in -room.c..room.b + 1 {
    every x in -room.c..room.a + 1 {
      shows_step(floor, shuffle, x, y, :i)
        and shows_step(floor, shuffle, x, y, :j)
        and shows_step(floor, shuffle, x, y, :k)
    }
  } by {
    site_fits(shuffle, 0, x, y)
    bit_is_parity(floor, shuffle, x, y)
  }
}

proof fn step_is_shown(floor: Floor, shuffle: Shuffle, x: Int, y: Int) {
  require shows(floor, shuffle), shuffle.is_stack(0)

  claim shows_step(floor, shuffle, x, y, :i),
    shows_step(floor, shuffle, x, y, :j),
    shows_step(floor, shuffle, x, y, :k)
  claim shuffle.fits(0, x, y)
}

pub proof fn faces_cover_exactly(floor: Floor, shuffle: Shuffle) {
  require shuffle.starts_as_stack(), shows(floor, shuffle)

  claim is_exact_cover(floor), floor.room() == shuffle.layout.room

  stays_a_stack(shuffle, 0)
  prove floor.room() == shuffle.layout.room by { unfold shows(floor, shuffle) }
  spec room = shuffle.layout.room
  prove every y in -room.c..room.b + 1 {
    every x in -room.c..room.a + 1 { is_covered_at(floor, x, y) }
  } by {
    step_is_shown(floor, shuffle, x, y)
    step_is_shown(floor, shuffle, x + 1, y)
    step_is_shown(floor, shuffle, x, y + 1)
    site_fits(shuffle, 0, x - 1, y - 1)
  }
}
