// What has to stay as it is: the tiles that are already down, and the fixtures.
import ./chart { Chart }
import ./floor { Tile }
import ./hexagon { Axis, Site }
import ./sheet { Sheet }
import ./triangle { Corner, Triangle }

// The kept tiles are whole, and nothing overlaps. All of it is joined to a wall, except for a drain
// that stands free. So that's the only hole that any part of the bare floor can have.
pub type Marks { pub readonly kept: Chart, pub readonly free_drain: Tile? }

pub table Fault | message: LogLine {
  odd_drain     | "a plan can have one drain, which is two triangles that share a side"
  crosses_wall  | "a kept tile crosses a wall"
  on_tile       | "a kept tile overlaps another"
  on_fixture    | "a kept tile overlaps a fixture"
  free_tile     | "a kept tile is not joined to a wall"
  free_fixture  | "a fixture is not joined to a wall"
}

pub data Misplaced { line: Int, fault: Fault }

Misplaced is Shown {
  fn text(self) -> LogLine { "line {@line}: {@fault.message}" }
}

pub fn Marks.new(sheet: Sheet) -> Marks {
  drain = drain_of(sheet)
  var kept = copy sheet.marks
  sheet.each_mark((line, triangle, mark) => {
    if mark is :tile(axis) {
      if fault_of(kept, triangle, axis) is some(fault) { fail Misplaced { line, fault } }
      kept.lay(triangle.tile(axis))
    }
  })

  is_joined = joined_sites(kept)
  sheet.each_mark((line, triangle, mark) => {
    if mark is not :drain and not is_joined[kept.room.slot(triangle.from)] {
      fail Misplaced { line, fault: if mark.is_fixture() { :free_fixture } else { :free_tile } }
    }
  })

  is_free = drain is some(tile) and not is_joined[kept.room.slot(tile.from)]
  Marks { kept, free_drain: if is_free { drain } else { none } }
}

// The tile whose place the drain takes, if there is a drain.
fn drain_of(sheet: Sheet) -> Tile? {
  var halves = List<(Int, Triangle)>()
  sheet.each_mark((line, triangle, mark) => {
    if mark is :drain { halves.push((line, triangle)) }
  })

  (line, first) = try halves.first()
  for axis in Axis.all {
    if halves is [_, (_, second)] and first.across(axis) == second { return first.tile(axis) }
  }

  fail Misplaced { line, fault: :odd_drain }
}

// What's in the way of the other half of this triangle's tile, if anything is.
fn fault_of(kept: Chart, triangle: Triangle, axis: Axis) -> Fault? {
  other = kept.at(triangle.across(axis)) else return :crosses_wall
  match other {
    :bare => none
    :tile(other_axis) => if other_axis == axis { none } else { :on_tile }
    :fixture | :drain => :on_fixture
  }
}

// Whether each site, by its slot, is on a wall or is linked to one by marked triangles.
fn joined_sites(kept: Chart) -> List<Bool> {
  room = kept.room
  var is_joined = List.filled(room.slot_count(), false), waiting = List<Site>()
  room.each_site(site => {
    if Axis.all.any(axis => not room.has(site.ahead(axis))) { waiting.push(site) }
  })

  while waiting.pop() is some(site) {
    if replace(edit is_joined[room.slot(site)], true) { continue }
    for sector in 0..6 {
      triangle = Corner { site, sector }.triangle()
      if kept.at(triangle) is some(mark) and mark is not :bare {
        waiting.extend(triangle.corners())
      }
    }
  }

  is_joined
}
