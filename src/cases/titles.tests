// A plan is only used for the room that its title names.
import server/scenarios { CommandResult, run_command, write_file }
import ./tool { bath, check_plan, check_refusal, with_tool }

// There are few of these, so that two rooms often have the same sides in some order.
type Tiny = Int where 1 <= it <= 3

test "a plan isn't used for the mirror image of its room" with scenarios {
  with_tool(() => {
    marks = """
      # Lozenge floor 4 by 3 by 3, seed 1
      # Tiles: 12 light, 12 medium, 9 dark
         .......
        .........
       ....OO.....
      ............
      ...........
       .........
        .......

      """
    write_file("room.txt", marks)
    reason = "line 1: the plan is for a room of 4 by 3 by 3, not 3 by 4 by 3"
    expect run_command("3 4 3 --seed 1 --keep room.txt --plan")
      == CommandResult { exit_code: 1, stderr: "lozenge: {reason}\n" }

    expected = """
      # Lozenge floor 4 by 3 by 3, seed 1
      # Tiles: 12 light, 11 medium, 9 dark
      # New: 12 light, 11 medium, 9 dark
         MMMMLDD
        LDDDDLMML
       LLMMOOLDDLL
      LLMMMMLLMMLL
      LMMLDDLMMLL
       DDLMMMMLL
        DDDDDDL

      """
    check_plan("4 3 3 --seed 1", marks, expected)
  })
}

test "any title for another room is refused, before the wrong number of strips" with scenarios {
  with_tool(() => {
    dots = bath.replace("X", ".")
    titles = "# Lozenge floor 3 by 3 by 3, seed 1\n\n  # Lozenge floor 3 by 3 by 30\n"
    check_refusal(
      3,
      "{titles}{dots}".replace("\n", "\r\n"),
      "line 3: the plan is for a room of 3 by 3 by 30, not 3 by 3 by 3",
    )
    check_refusal(
      4,
      "# upstairs\n# Lozenge floor 3 by 3 by 3, seed 5\n{dots}",
      "line 2: the plan is for a room of 3 by 3 by 3, not 4 by 4 by 4",
    )
  })
}

test "a printed plan gives a floor just for its own room, wherever its title is" (
  own: [Tiny; 3],
  other: [Tiny; 3],
  place: u8,
  is_padded: Bool,
) with scenarios {
  with_tool(() => {
    [a, b, c] = own
    var lines = run_command("{a} {b} {c} --seed 1 --plan").stdout.lines().map(line => "{line}")
    title = lines.remove(0)
    at = Int(place) % (lines.size + 1)
    lines.insert(at, if is_padded { " \t{title} \r" } else { title })
    write_file("room.txt", lines.join("\n"))
    for [x, y, z] in [own, [b, a, c], [a, c, b], [c, b, a], other] {
      result = run_command("{x} {y} {z} --seed 1 --keep room.txt --plan")
      expect (result.exit_code == 0) == ([x, y, z] == own)
      if result.exit_code == 0 { continue }
      reason = "the plan is for a room of {a} by {b} by {c}, not {x} by {y} by {z}"
      expect result == CommandResult { exit_code: 1, stderr: "lozenge: line {at + 1}: {reason}\n" }
    }
  })
}
