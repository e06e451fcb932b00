// Laying around kept tiles and fixtures, and refusing those that don't fit.
import server/scenarios { CommandResult, run_command, write_file }
import ./tool { check_refusal, with_tool }

test "a plan of only dots gives the seed's usual floor" with scenarios {
  with_tool(() => {
    write_file(
      "room.txt",
      "# nothing laid yet\r\n\r\n....... \r\n......... \r\n........... \r\n........... \r\n......... \r\n....... \r\n",
    )
    expected = """
      # Lozenge floor 3 by 3 by 3, seed 5
      # Tiles: 9 light, 9 medium, 9 dark
      # New: 9 light, 9 medium, 9 dark
        MMLDDDD
       LDDLLDDDD
      LLMMLLMMMML
      LMMLLMMLDDL
       DDLMMLLMM
        DDDDLMM

      """
    expect run_command("3 --seed 5 --keep room.txt --plan") == CommandResult { stdout: expected }
    expect run_command("3 --seed 5 --keep room.txt") == run_command("3 --seed 5")
  })
}

test "a byte-order mark, a title's leading zeros, tabs and an indented note make no difference"
    with scenarios {
  with_tool(() => {
    title = "\u{feff}# Lozenge floor 02 by 2 by 002\n"
    write_file("room.txt", "{title}\t.....\t\n  # an indented note\n.......\n.......\n.....")
    expected = """
      # Lozenge floor 2 by 2 by 2, seed 6
      # Tiles: 4 light, 4 medium, 4 dark
      # New: 4 light, 4 medium, 4 dark
       LDDDD
      LLMMLDD
      LLDDLMM
       LMMMM

      """
    expect run_command("2 --seed 6 --keep room.txt --plan") == CommandResult { stdout: expected }
  })
}

test "a kept tile looks like any other" with scenarios {
  with_tool(() => {
    write_file("room.txt", "..L\n...\n")
    expected = """
      <svg xmlns="http://www.w3.org/2000/svg" width="840" height="900" viewBox="-56 -60 112 120">
      <title>Lozenge floor 1 by 1 by 1, seed 1</title>
      <rect x="-56" y="-60" width="112" height="120" fill="#f7f3ea"/>
      <g stroke="#f7f3ea" stroke-width="2" stroke-linejoin="round">
      <g fill="#1f4a63">
      <polygon points="0,0 26,-15 26,15 0,30"/>
      </g>
      <g fill="#4fa3a5">
      <polygon points="0,0 0,30 -26,15 -26,-15"/>
      </g>
      <g fill="#f0cf8e">
      <polygon points="0,0 -26,-15 0,-30 26,-15"/>
      </g>
      </g>
      </svg>

      """
    expect run_command("1 --seed 1 --keep room.txt") == CommandResult { stdout: expected }
  })
}

test "a fixture gets no tile, and only the new tiles are counted as new" with scenarios {
  with_tool(() => {
    // Neither a title's seed nor another comment makes a difference.
    comments =
      each("", "# Lozenge floor 2 by 2 by 2, seed 77\n# Lozenge floor next door is 4 by 3 by 3\n")
    write_file("room.txt", "{comments} XXXX.\nX......\nD......\n ....X\n")
    expected = """
      # Lozenge floor 2 by 2 by 2, seed 9
      # Tiles: 2 light, 0 medium, 7 dark
      # New: 2 light, 0 medium, 6 dark
       XXXXL
      XDDDDLL
      DDDDDDL
       DDDDX

      """
    expect run_command("2 --seed 9 --keep room.txt --plan") == CommandResult { stdout: expected }
  })
}

test "a plan of the wrong shape is refused" with scenarios {
  with_tool(() => {
    check_refusal(2, "...\n...\n", "this room needs 4 strips, but the plan has 2")
    check_refusal(2, " .....\n.......\n......\n .....\n", "line 3 needs 7 triangles, but has 6")

    // The question mark comes later in the list than the number of strips.
    check_refusal(2, " ..?..\n.......\n", "this room needs 4 strips, but the plan has 2")

    // The tile in line 1 crosses a wall, but that comes later in the list.
    check_refusal(1, "D..\n..?\n", "line 2: triangle 3 isn't a dot, L, M, D, X or O")
  })
}

test "a misplaced mark is refused" with scenarios {
  with_tool(() => {
    check_refusal(1, "...\n.L.\n", "line 2: a kept tile crosses a wall")
    check_refusal(
      2,
      "# a slip\n MD...\n.......\n.......\n .....\n",
      "line 2: a kept tile overlaps another",
    )
    check_refusal(
      3,
      "  .......\n .........\n....L......\n...........\n .........\n  .......\n",
      "line 3: a kept tile is not joined to a wall",
    )
  })
}

test "marks that can't be finished are refused, with the counts if they differ" with scenarios {
  with_tool(() => {
    reason = "the rest of the floor cannot be tiled"
    check_refusal(
      3,
      "  .......\n .........\n..........D\n...........\n ....D..D.\n  .......\n",
      reason,
    )
    check_refusal(1, "X..\n...\n", "{reason}: 2 of its triangles point up, and 3 down")
  })
}
