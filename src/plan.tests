import ./hexagon { Hexagon }
import ./plain { Stack }
import ./sheet

type Small = Int where 1 <= it <= 6

test "a plan that was written reads back the same" (a: Small, b: Small, c: Small, seed: u64) {
  floor = Stack.bumpy(Hexagon { a, b, c }, seed).floor()
  var file = List<u8>()
  write(:whole(floor), "Hall", line => file.extend(line))
  expect sheet.parse(floor.room(), file).marks == Chart.of(floor)
}
