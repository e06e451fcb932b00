// The lowest and the highest way to tile the bare floor, by Thurston's method.
//
// The level goes up by 1 along grout and down by 2 across a tile, as it does in a whole room. The
// edge of the bare floor is all grout, so walking around it gives the levels there. Each site
// inside is then as high, or as low, as its distances from the edge allow.
//
// A fixture that isn't whole lozenges has no consistent levels around it. So where the bare floor
// meets a site from two sides, each of those wedges has a level of its own.
import ./chart { Chart }
import ./hexagon { Site }
import ./layout { Layout }
import ./marks { Marks }
import ./pair { Pair }
import ./triangle { Corner, Pointing, Triangle }

// The numbers of bare triangles that point each way.
pub data Untileable { up: Int, down: Int }

Untileable is Shown {
  fn text(self) -> LogLine {
    if @up == @down { return "the rest of the floor cannot be tiled" }
    "the rest of the floor cannot be tiled: {@up} of its triangles point up, and {@down} down"
  }
}

// Marks that can be finished. Every floor that fits them is between the two of the pair.
pub type Extremes { pub readonly kept: Chart, pub readonly pair: Pair }
  claim Layout.new(@kept.room).fits(@pair.lower), Layout.new(@kept.room).fits(@pair.upper)

pub fn Extremes.of(marks: Marks) -> Extremes {
  kept = marks.kept
  (some(lowest), some(highest)) = (Levels.extreme(kept, -1), Levels.extreme(kept, 1))
    else fail Untileable { up: kept.count(:bare, :up), down: kept.count(:bare, :down) }

  layout = Layout.new(kept.room)
  pair = Pair {
    lower: layout.pack(site => lowest.has_grout(site)),
    upper: layout.pack(site => highest.has_grout(site)),
  }

  Extremes { kept, pair }
}

// A level for each wedge. They're multiplied by the sign, so the lowest floor is found in just the
// same way as the highest.
type Levels { kept: read Chart, sign: Int, levels: List<Int> }

const unknown = Int.max_value()

// A wedge's level, which its neighbors haven't been limited by yet.
type Reached { wedge: Corner, level: Int }

fn is_lower(one: Reached, other: Reached) -> Bool { one.level < other.level }

fn Levels.extreme(kept: Chart, sign: Int) -> Levels? {
  var levels = Levels { kept, sign, levels: List.filled(3 * kept.room.slot_count(), unknown) }
  edge = try levels.walk_edges()
  if levels.spread_from(edge) { levels } else { none }
}

// Gives a level to each wedge on the edge of the bare floor, and returns those. Returns none if
// some part's edge doesn't end at the level where it began.
fn Levels.walk_edges(edit self) -> List<Reached>? {
  var edge = List<Reached>(), all_close = true
  kept = @kept
  kept.room.each_site(site => {
    for sector in 0..6 {
      first = Corner { site, sector }
      if kept.is_bare(first.triangle()) and not kept.is_bare(first.turned(-1).triangle()) {
        if @levels[@slot(first)] == unknown and not @walk_from(first, edit edge) {
          all_close = false
        }
      }
    }
  })

  if all_close { edge } else { none }
}

// Each part of the bare floor has just one edge, as it has no holes. So its levels can start at 0.
fn Levels.walk_from(edit self, first: Corner, edit edge: List<Reached>) -> Bool {
  var wedge = first, level = 0
  loop {
    @levels[@slot(wedge)] = level
    edge.push(Reached { wedge, level })
    level += @rise_along_grout(wedge)
    wedge = @wedge_of(wedge.next())
    if wedge == first { return level == 0 }
  }
}

// This is Dijkstra's search. It returns false if two places on the edge are too close together for
// the difference in their levels.
fn Levels.spread_from(edit self, take edge: List<Reached>) -> Bool {
  var waiting = Heap.of(edge, is_lower)
  while waiting.pop(is_lower) is some(reached) {
    for turns in 0..6 {
      corner = reached.wedge.turned(turns)
      if not @kept.is_bare(corner.triangle()) { break }

      // A step that goes down by 1 along grout would go up by 2 across a tile.
      level = reached.level + if @rise_along_grout(corner) == 1 { 1 } else { 2 }
      wedge = @wedge_of(corner.next())
      if level < @levels[@slot(wedge)] {
        if not @kept.is_bare_around(wedge.site) { return false }
        @levels[@slot(wedge)] = level
        waiting.push(Reached { wedge, level }, is_lower)
      }
    }
  }

  true
}

// How the level would change from this corner to the next, if that side were grout.
fn Levels.rise_along_grout(self, corner: Corner) -> Int {
  if corner.sector % 2 == 0 { @sign } else { -@sign }
}

// A wedge is a run of bare triangles around a site, and is named by its first corner.
fn Levels.wedge_of(self, corner: Corner) -> Corner {
  for turns in 0..6 {
    if not @kept.is_bare(corner.turned(-turns - 1).triangle()) { return corner.turned(-turns) }
  }

  Corner { ..corner, sector: 0 }
}

// Two wedges can't start in neighboring sectors.
fn Levels.slot(self, wedge: Corner) -> Int { 3 * @kept.room.slot(wedge.site) + wedge.sector / 2 }

fn Levels.at(self, corner: Corner) -> Int { @levels[@slot(@wedge_of(corner))] }

// Whether the step along i from this site is in the room, and doesn't cross a new tile.
fn Levels.has_grout(self, site: Site) -> Bool {
  corner = Corner { site, sector: 0 }
  if not @kept.is_bare(corner.triangle()) { return @kept.room.has(site.ahead(:i)) }
  @at(corner.next()) - @at(corner) == @rise_along_grout(corner)
}
