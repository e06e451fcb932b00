// The lowest and the highest way to tile the bare floor, by Thurston's method.
//
// The level goes up by 1 along grout and down by 2 across a tile, as it does in a whole room. The
// edge of the bare floor is all grout, so walking around it gives the levels there. Each site
// inside is then as high, or as low, as its distances from the edge allow.
//
// A fixture that isn't whole lozenges has no consistent levels around it. So where the bare floor
// meets a site from two sides, each of those wedges has a level of its own.
//
// A drain that stands free has no edge to fix its level. It counts as bare floor, with one step
// that has to cross a tile.
import ./chart { Chart }
import ./floor { Tile }
import ./hexagon { Site }
import ./layout { Layout }
import ./marks { Marks }
import ./pair { Pair }
import ./triangle { Corner, Pointing, half }

// The numbers of bare triangles that point each way.
pub data Untileable { up: Int, down: Int }

Untileable is Shown {
  fn text(self) -> LogLine {
    if @up == @down { return "the rest of the floor cannot be tiled" }
    "the rest of the floor cannot be tiled: {@up} of its triangles point up, and {@down} down"
  }
}

// Marks that can be finished. Every floor that fits them is between the two of the pair.
pub type Extremes {
  pub readonly kept: Chart,
  pub readonly free_drain: Tile?,
  pub readonly pair: Pair,
}
  claim Layout.new(@kept.room).fits(@pair.lower), Layout.new(@kept.room).fits(@pair.upper)

pub fn Extremes.of(marks: Marks) -> Extremes {
  (kept, free_drain) = (marks.kept, marks.free_drain)
  open = if free_drain is some(drain) { without(kept, drain) } else { kept }
  (some(lowest), some(highest)) = (
    Levels.extreme(open, free_drain, -1),
    Levels.extreme(open, free_drain, 1),
  ) else fail Untileable { up: kept.count(:bare, :up), down: kept.count(:bare, :down) }

  Extremes { kept, free_drain, pair: pair_of(Layout.new(kept.room), lowest, highest) }
}

// The lowest and highest of the floors whose free drain is that many cubes above its lowest level.
pub fn Extremes.with_drain_raised(self, cubes: Size) -> Pair {
  claim Layout.new(@kept.room).fits(result.lower), Layout.new(@kept.room).fits(result.upper)

  drain = @free_drain else panic("only a free drain can be raised")
  open = without(@kept, drain)
  var lowest = Levels.extreme(open, drain, -1) else panic("the marks can be finished")
  var highest = Levels.extreme(open, drain, 1) else panic("the marks can be finished")
  wedge = Corner { site: drain.from, sector: 0 }
  level = 3 * cubes - lowest.at(wedge)
  lowest.limit(Reached { wedge, level: -level })
  highest.limit(Reached { wedge, level })
  pair_of(Layout.new(@kept.room), lowest, highest)
}

fn without(kept: Chart, drain: Tile) -> Chart {
  var open = copy kept
  for pointing in Pointing.all { open.set(half(drain, pointing), :bare) }
  open
}

fn pair_of(layout: Layout, lowest: Levels, highest: Levels) -> Pair {
  Pair {
    lower: layout.pack(site => lowest.has_grout(site)),
    upper: layout.pack(site => highest.has_grout(site)),
  }
}

// A level for each wedge. They're multiplied by the sign, so the lowest floor is found in just the
// same way as the highest.
type Levels { kept: read Chart, free_drain: Tile?, sign: Int, levels: List<Int> }

const unknown = Int.max_value()

// A wedge's level, which its neighbors haven't been limited by yet.
type Reached { wedge: Corner, level: Int }

fn is_lower(one: Reached, other: Reached) -> Bool { one.level < other.level }

// In this chart, a free drain's triangles are bare.
fn Levels.extreme(kept: Chart, free_drain: Tile?, sign: Int) -> Levels? {
  unknowns = List.filled(3 * kept.room.slot_count(), unknown)
  var levels = Levels { kept, free_drain, sign, levels: unknowns }
  edge = try levels.walk_edges()
  if levels.spread_from(edge) { levels } else { none }
}

// Brings a wedge down to that level, and the others as far as they then have to come.
fn Levels.limit(edit self, reached: Reached) {
  before = replace(edit @levels[@slot(reached.wedge)], reached.level)
  if before < reached.level or not @spread_from([reached]) { panic("no floor has that level") }
}

// Gives a level to each wedge on the edge of the bare floor, and returns those. Returns none if
// some part's edge doesn't end at the level where it began.
fn Levels.walk_edges(edit self) -> List<Reached>? {
  var edge = List<Reached>(), all_close = true
  kept = @kept
  kept.room.each_site(site => {
    for sector in 0..6 {
      first = Corner { site, sector }
      if kept.is_bare(first.triangle()) and not kept.is_bare(first.turned(-1).triangle()) {
        if @levels[@slot(first)] == unknown and not @walk_from(first, edit edge) {
          all_close = false
        }
      }
    }
  })

  if all_close { edge } else { none }
}

// Each part of the bare floor has just one edge, as it has no holes. So its levels can start at 0.
fn Levels.walk_from(edit self, first: Corner, edit edge: List<Reached>) -> Bool {
  var wedge = first, level = 0
  loop {
    @levels[@slot(wedge)] = level
    edge.push(Reached { wedge, level })
    level += @rise_along_grout(wedge)
    wedge = @wedge_of(wedge.next())
    if wedge == first { return level == 0 }
  }
}

// This is Dijkstra's search. It returns false if two places on the edge are too close together for
// the difference in their levels. A step across the drain can go down, and then the wedges beyond
// it are reached again.
fn Levels.spread_from(edit self, take edge: List<Reached>) -> Bool {
  var waiting = Heap.of(edge, is_lower)
  while waiting.pop(is_lower) is some(reached) {
    for turns in 0..6 {
      corner = reached.wedge.turned(turns)
      if not @kept.is_bare(corner.triangle()) { break }

      level = reached.level + @greatest_rise(corner)
      wedge = @wedge_of(corner.next())
      if level < @levels[@slot(wedge)] {
        if not @kept.is_bare_around(wedge.site) { return false }
        @levels[@slot(wedge)] = level
        waiting.push(Reached { wedge, level }, is_lower)
      }
    }
  }

  true
}

// A step that goes down by 1 along grout would go up by 2 across a tile.
fn Levels.greatest_rise(self, corner: Corner) -> Int {
  rise = @rise_along_grout(corner)
  if @crosses_drain(corner) { -2 * rise } else { max(rise, -2 * rise) }
}

fn Levels.crosses_drain(self, corner: Corner) -> Bool {
  drain = @free_drain else return false
  corner.triangle().tile(drain.axis) == drain
    and corner.turned(-1).triangle().tile(drain.axis) == drain
}

// How the level would change from this corner to the next, if that side were grout.
fn Levels.rise_along_grout(self, corner: Corner) -> Int {
  if corner.sector % 2 == 0 { @sign } else { -@sign }
}

// A wedge is a run of bare triangles around a site, and is named by its first corner.
fn Levels.wedge_of(self, corner: Corner) -> Corner {
  for turns in 0..6 {
    if not @kept.is_bare(corner.turned(-turns - 1).triangle()) { return corner.turned(-turns) }
  }

  Corner { ..corner, sector: 0 }
}

// Two wedges can't start in neighboring sectors.
fn Levels.slot(self, wedge: Corner) -> Int { 3 * @kept.room.slot(wedge.site) + wedge.sector / 2 }

fn Levels.at(self, corner: Corner) -> Int { @levels[@slot(@wedge_of(corner))] }

// Whether the step along i from this site is in the room, and doesn't cross a new tile.
fn Levels.has_grout(self, site: Site) -> Bool {
  corner = Corner { site, sector: 0 }
  if not @kept.is_bare(corner.triangle()) { return @kept.room.has(site.ahead(:i)) }
  @at(corner.next()) - @at(corner) == @rise_along_grout(corner)
}
