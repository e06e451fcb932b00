import ./plain { Stack }

type Small = Int where 1 <= it <= 6

test "the sites and levels are those of the box's points" (a: Small, b: Small, c: Small) {
  var levels = Map<Site, List<Int>>()
  for i in 0..=a {
    for j in 0..=b {
      for k in 0..=c {
        levels.get_or_insert(Site { x: i - k, y: j - k }, []).push(i + j + k)
      }
    }
  }

  room = Hexagon { a, b, c }
  var visited = List<Site>()
  room.each_site(site => visited.push(site))
  expect visited.size == levels.size and Set.of(visited) == Set.of(levels.keys())

  for site, seen in levels {
    expect seen.min() == room.empty_level(site)
    expect seen.max() == Stack.level_with(room, c).level(site)
  }

  for x in -8..=8 {
    for y in -8..=8 { expect room.has(Site { x, y }) == levels.has(Site { x, y }) }
  }
}

test "a run has a bit for each of its sites that's in the room" (
  sides: (u8, u8, u8),
  x: i8,
  y: i8,
) {
  room = Hexagon { a: Int(sides.0) + 1, b: Int(sides.1) + 1, c: Int(sides.2) + 1 }
  bits = room.has_run(Site { x, y })
  for n in 0..64 {
    expect ((bits >> n) & 1 == 1) == room.has(Site { x: Int(x) + n, y })
  }
}
