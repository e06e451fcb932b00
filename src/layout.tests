type Small = Int where 1 <= it <= 8

fn check_places(room: Hexagon) {
  layout = Layout.new(room)
  span = layout.span()
  var taken = Set<Place>(), count = 0
  room.each_site(site => {
    place = layout.place(site)
    expect span.start <= place.word < span.end
    expect place.sublattice == (site.x + site.y).floor_mod(3)
    taken.add(place)
    count += 1
  })

  expect taken.size == count
}

test "each site of a small room has a bit of its own" (a: Small, b: Small, c: Small) {
  check_places(Hexagon { a, b, c })
}

test "each site has a bit of its own in a room that only just fits its stride, or just doesn't" {
  (a, b, c) =
    each((63, 64, 64), (64, 64, 64), (1, 200, 62), (1, 200, 63), (255, 64, 2), (256, 64, 2))
  check_places(Hexagon { a, b, c })
}

test "the stride is no longer than it has to be" {
  expect [63, 64, 159, 160].map(n => Layout.new(Hexagon { a: n, b: n, c: n }).row_step)
    == [0, 1, 1, 2]
}

test "a site's neighbors are within reach, in the other planes" (room: Hexagon, x: i16, y: i16) {
  layout = Layout.new(room)
  site = Site { x, y }
  own = layout.place(site)
  for axis in Axis.all {
    for neighbor in [layout.place(site.ahead(axis)), layout.place(site.behind(axis))] {
      expect neighbor.sublattice != own.sublattice
      expect (neighbor.word - own.word).abs() <= layout.reach()
    }
  }
}

test "packed bits read back" (a: Small, b: Small, c: Small, chosen: List<(Small, Small)>) {
  room = Hexagon { a, b, c }
  layout = Layout.new(room)
  sites = chosen.map(((x, y)) => Site { x: x - 4, y: y - 4 })
  bits = layout.pack(site => sites.has(site))
  room.each_site(site => { expect bits.has(layout.place(site)) == sites.has(site) })
}
