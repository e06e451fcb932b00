// Laying around a drain, whether it's joined to a wall or stands free.
import server/scenarios { CommandResult, run_command, write_file }
import ./tool { check_plan, check_refusal, with_tool }

test "a drain that's joined to a wall is laid around and drawn just as a fixture is"
    with scenarios {
  with_tool(() => {
    // It's on a wall, touches one with a corner, is joined through a tile, and joins a fixture.
    top = each(
      "OO.....\n.........\n...........",
      "..O....\n...O.....\n...........",
      "..L....\n.........\n....OO.....",
      ".OO....\n...XX....\n...........",
    )
    marks = "{top}\n...........\n.........\n......."
    write_file("drain.txt", marks)
    write_file("fixture.txt", marks.replace("O", "X"))
    for seed in 0..5 {
      picture = run_command("3 --seed {seed} --keep fixture.txt").stdout
      expect run_command("3 --seed {seed} --keep drain.txt") == CommandResult { stdout: picture }
    }
  })
}

test "the drain is grey in the picture, and gets no tile" with scenarios {
  with_tool(() => {
    write_file("room.txt", "OO.\n...\n")
    expected = """
      <svg xmlns="http://www.w3.org/2000/svg" width="840" height="900" viewBox="-56 -60 112 120">
      <title>Lozenge floor 1 by 1 by 1, seed 0</title>
      <rect x="-56" y="-60" width="112" height="120" fill="#f7f3ea"/>
      <g stroke="#f7f3ea" stroke-width="2" stroke-linejoin="round">
      <g fill="#9a9a9a" stroke="#9a9a9a">
      <polygon points="-26,-15 0,0 -26,15"/>
      <polygon points="0,0 -26,15 0,30"/>
      </g>
      <g fill="#1f4a63">
      <polygon points="0,0 26,-15 26,15 0,30"/>
      </g>
      <g fill="#4fa3a5">
      </g>
      <g fill="#f0cf8e">
      <polygon points="0,0 -26,-15 0,-30 26,-15"/>
      </g>
      </g>
      </svg>

      """
    expect run_command("1 --seed 0 --keep room.txt") == CommandResult { stdout: expected }
  })
}

test "a fixture can be joined to a wall through the drain" with scenarios {
  with_tool(() => {
    marks = "  .OO....\n ...XX....\n...........\n...........\n .........\n  .......\n"
    expected = """
      # Lozenge floor 3 by 3 by 3, seed 4
      # Tiles: 9 light, 9 medium, 7 dark
      # New: 9 light, 9 medium, 7 dark
        LOODDDD
       LLLXXDDDD
      LLLLLDDDDDD
      LLLLLMMMMMM
       LLLMMMMMM
        LMMMMMM

      """
    check_plan("3 3 3 --seed 4", marks, expected)
  })
}

test "a drain can stand out on the open floor" with scenarios {
  with_tool(() => {
    upright = """
      # Lozenge floor 3 by 3 by 2, seed 1
      # Tiles: 8 light, 6 medium, 6 dark
      # New: 8 light, 5 medium, 5 dark
        MMLDD
       MMLLLDD
      MMLLOLLDD
      DDLLOLLMM
       DDLLLMM
        DDLMM

      """
    check_plan(
      "3 3 2 --seed 1",
      "  .....\n .......\n.M..O...D\n....O....\n .......\n  .....\n",
      upright,
    )
    slanted = """
      # Lozenge floor 3 by 2 by 3, seed 8
      # Tiles: 6 light, 8 medium, 6 dark
      # New: 6 light, 8 medium, 4 dark
        LDDDDDD
       LLLDDDDDD
      LLLLMMMMMM
      LLLOOMMMM
       LMMMMMM

      """
    check_plan(
      "3 2 3 --seed 8",
      "  ...D...\n ...D.....\n..........\n...OO....\n .......\n",
      slanted,
    )
  })
}

test "a drain of the wrong shape is refused, and so is a tile on one" with scenarios {
  with_tool(() => {
    reason = "a plan can have one drain, which is two triangles that share a side"
    (top, bottom) = ("  .......\n .........\n", " .........\n  .......\n")
    check_refusal(
      3,
      "# these meet only at a corner\n{top}.....O.....\n.....O.....\n{bottom}",
      "line 4: {reason}",
    )
    check_refusal(
      3,
      "  MD.....\n .........\n...OO.OO...\n...........\n{bottom}",
      "line 3: {reason}",
    )
    check_refusal(
      3,
      "{top}....OO.....\n....L......\n{bottom}",
      "line 4: a kept tile overlaps a fixture",
    )
    check_refusal(1, "O..\n....\n", "line 2 needs 3 triangles, but has 4")
  })
}

test "a free drain doesn't excuse other marks, and isn't counted as floor" with scenarios {
  with_tool(() => {
    check_refusal(
      3,
      "  .......\n .........\n....O.L....\n....O......\n .........\n  .......\n",
      "line 3: a kept tile is not joined to a wall",
    )
    check_refusal(
      3,
      "  X......\n .........\n....O......\n....O......\n .........\n  .......\n",
      "the rest of the floor cannot be tiled: 25 of its triangles point up, and 26 down",
    )
  })
}
