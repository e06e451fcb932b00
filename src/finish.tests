import random
import ./chart { Mark }
import ./hexagon { Hexagon }
import ./plain { Stack }
import ./sheet

type Small = Int where 1 <= it <= 6

fn chart(text: Str) -> Chart { sheet.parse(Hexagon { a: 1, b: 1, c: 1 }, text).marks }

test "a stack's grout puts back the tiles that were taken up" (
  a: Small,
  b: Small,
  c: Small,
  seed: u64,
) {
  stack = Stack.bumpy(Hexagon { a, b, c }, seed)
  var kept = Chart.new(stack.room), rng = random.new(seed)
  for tile in stack.faces() {
    if rng.below(3) == 0 { kept.lay(tile) }
  }

  expect finish(kept, site => stack.has_grout(site)) == Chart.of(stack.floor())
}

test "the check wants the kept tiles, the fixtures and no others" {
  expect completes(chart("MML\nDDL"), chart("..L\n..L"))
  expect not completes(chart("LDD\nLMM"), chart("..L\n..L"))
  expect completes(chart("XXL\nDDL"), chart("XX.\n..."))
  expect not completes(chart("MML\nDDL"), chart("XX.\n..."))
  expect not completes(chart("XXL\nDDL"), chart("...\n..."))
}

test "the check wants the drain just where it was marked" {
  expect completes(chart("OOL\nDDL"), chart("OO.\n..."))
  expect not completes(chart(each("MML\nDDL", "XXL\nDDL", "MML\nOOL")), chart("OO.\n..."))
  expect not completes(chart("OOL\nDDL"), chart(each("XX.\n...", "...\n...")))
}

test "the check refuses a floor with any one triangle changed" {
  right = Chart.of(Stack.bumpy(Hexagon { a: 2, b: 3, c: 4 }, 1).floor())
  right.each((triangle, original) => {
    for mark in [Mark.bare, :fixture, :drain, :tile(:i), :tile(:j), :tile(:k)] {
      var floor = copy right
      floor.set(triangle, mark)
      expect completes(floor, Chart.new(right.room)) == (mark == original)
    }
  })
}
