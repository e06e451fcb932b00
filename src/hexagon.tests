type Small = Int where 1 <= it <= 6

test "the sites and levels are those of the box's points" (a: Small, b: Small, c: Small) {
  var levels = Map<Site, List<Int>>()
  for i in 0..=a {
    for j in 0..=b {
      for k in 0..=c {
        levels.get_or_insert(Site { x: i - k, y: j - k }, []).push(i + j + k)
      }
    }
  }

  hexagon = Hexagon { a, b, c }
  var visited = List<Site>()
  hexagon.each_site(site => visited.push(site))
  expect visited.size == levels.size and Set.of(visited) == Set.of(levels.keys())

  for site, seen in levels {
    expect seen.min() == hexagon.empty_level(site)
    expect seen.max() == hexagon.full_level(site)
  }

  for x in -8..=8 {
    for y in -8..=8 {
      expect hexagon.has(Site { x, y }) == levels.has(Site { x, y })
    }
  }
}
