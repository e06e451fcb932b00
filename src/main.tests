// These tests run the real main on a simulated machine.
import file_details
import io
import server/scenarios { CommandResult, main_host, read_file, run_command, write_file }

fn with_tool(scene: fn()) { scenarios.run(main, autostart: false, scene) }

test "one side makes a regular room, and three an uneven one" with scenarios {
  with_tool(() => {
    expect run_command("2").stdout.count("<polygon") == 12
    expect run_command("2 3 4").stdout.count("<polygon") == 26
  })
}

test "--out saves what would have been printed" with scenarios {
  with_tool(() => {
    expect run_command("2 --seed 1 --out floor.svg") == CommandResult {}
    expect read_file("floor.svg") == run_command("2 --seed 1").stdout
  })
}

test "a wrong command line exits with 2 and draws nothing" with scenarios {
  with_tool(() => {
    for arguments in ["", "0", "-3", "65536", "2 2", "2 0 2", "2 2 2 2", "wide"] {
      result = run_command(arguments)
      expect result.exit_code == 2 and result.stdout == "" and result.stderr.contains("SIDE")
    }
  })
}

test "a picture that can't be saved exits with 1" with scenarios {
  with_tool(() => {
    result = run_command("2 --out missing/floor.svg")
    expect result.exit_code == 1 and result.stderr.contains("no such file or folder")
  })
}

test "a seed is any 64-bit number" with scenarios {
  with_tool(() => {
    for seed in ["0", "18446744073709551615"] {
      expect run_command("2 --seed {seed}").stdout.contains(", seed {seed}</title>")
    }

    for seed in ["-1", "18446744073709551616", "lucky"] {
      result = run_command("2 --seed {seed}")
      expect result.exit_code == 2 and result.stdout == "" and result.stderr.contains("--seed")
    }
  })
}

// This room has over a million million tilings, so two of these wouldn't match by chance.
test "every bit of the seed changes the floor" with scenarios {
  with_tool(() => {
    seeds = [u64(0)] + List.filled_by(64, bit => u64(1) << bit)
    floors = seeds.map(seed => {
      run_command("6 --seed {seed}").stdout
        .lines()
        .filter(line => line.contains("<polygon"))
        .join("")
    })

    expect Set.of(floors).size == seeds.size
  })
}

test "without a seed, it picks a new one and says how to draw that floor again" with scenarios {
  with_tool(() => {
    first = run_command("4")
    option = first.stderr.trim().strip_prefix("lozenge: using ") else panic("no seed was reported")
    expect run_command("4 {option}") == CommandResult { stdout: first.stdout }
    expect run_command("4").stderr != first.stderr
  })
}

test "--threads takes any positive number, and doesn't change the floor" with scenarios {
  with_tool(() => {
    expected = run_command("5 --seed 9")
    for threads in [1, 3, 1000] {
      expect run_command("5 --seed 9 --threads {threads}") == expected
    }

    expect run_command("5 --threads 0").exit_code == 2
  })
}

test "--plan writes a plan instead of the picture, also with --out" with scenarios {
  with_tool(() => {
    expected = """
      # Lozenge floor 3 by 2 by 1, seed 7
      # Tiles: 6 light, 3 medium, 2 dark
        MML
       MMLLL
      LDDLLL
      LMMLL
       DDL

      """
    expect run_command("3 2 1 --seed 7 --plan") == CommandResult { stdout: expected }
    expect run_command("3 2 1 --seed 7 --plan --out plan.txt") == CommandResult {}
    expect read_file("plan.txt") == expected
  })
}

test "a plan of only dots gives the seed's usual floor" with scenarios {
  with_tool(() => {
    write_file(
      "room.txt",
      "# nothing laid yet\r\n\r\n....... \r\n......... \r\n........... \r\n........... \r\n......... \r\n....... \r\n",
    )
    expected = """
      # Lozenge floor 3 by 3 by 3, seed 5
      # Tiles: 9 light, 9 medium, 9 dark
      # New: 9 light, 9 medium, 9 dark
        MMLDDDD
       LDDLLDDDD
      LLMMLLMMMML
      LMMLLMMLDDL
       DDLMMLLMM
        DDDDLMM

      """
    expect run_command("3 --seed 5 --keep room.txt --plan") == CommandResult { stdout: expected }
    expect run_command("3 --seed 5 --keep room.txt") == run_command("3 --seed 5")
  })
}

test "a kept tile looks like any other" with scenarios {
  with_tool(() => {
    write_file("room.txt", "..L\n...\n")
    expected = """
      <svg xmlns="http://www.w3.org/2000/svg" width="840" height="900" viewBox="-56 -60 112 120">
      <title>Lozenge floor 1 by 1 by 1, seed 1</title>
      <rect x="-56" y="-60" width="112" height="120" fill="#f7f3ea"/>
      <g stroke="#f7f3ea" stroke-width="2" stroke-linejoin="round">
      <g fill="#1f4a63">
      <polygon points="0,0 26,-15 26,15 0,30"/>
      </g>
      <g fill="#4fa3a5">
      <polygon points="0,0 0,30 -26,15 -26,-15"/>
      </g>
      <g fill="#f0cf8e">
      <polygon points="0,0 -26,-15 0,-30 26,-15"/>
      </g>
      </g>
      </svg>

      """
    expect run_command("1 --seed 1 --keep room.txt") == CommandResult { stdout: expected }
  })
}

test "a fixture gets no tile, and only the new tiles are counted as new" with scenarios {
  with_tool(() => {
    // Neither a title's seed nor another comment makes a difference.
    comments =
      each("", "# Lozenge floor 2 by 2 by 2, seed 77\n# Lozenge floor next door is 4 by 3 by 3\n")
    write_file("room.txt", "{comments} XXXX.\nX......\nD......\n ....X\n")
    expected = """
      # Lozenge floor 2 by 2 by 2, seed 9
      # Tiles: 2 light, 0 medium, 7 dark
      # New: 2 light, 0 medium, 6 dark
       XXXXL
      XDDDDLL
      DDDDDDL
       DDDDX

      """
    expect run_command("2 --seed 9 --keep room.txt --plan") == CommandResult { stdout: expected }
  })
}

const bath = "  XX.....\n .........\n...........\n...........\n .........\n  .......\n"

const would_replace = CommandResult {
  exit_code: 2,
  stderr: "lozenge: --out would replace the marks (see --help)\n",
}

test "--out can't name the file that --keep reads" with scenarios {
  with_tool(() => {
    write_file("room.txt", bath)
    expect run_command("3 --seed 1 --keep room.txt --out room.txt") == would_replace
    expect run_command("3 --seed 1 --keep room.txt --plan --out ./room.txt") == would_replace
    expect read_file("room.txt") == bath

    // So another seed still gives another floor.
    expected = """
      # Lozenge floor 3 by 3 by 3, seed 2
      # Tiles: 9 light, 8 medium, 9 dark
      # New: 9 light, 8 medium, 9 dark
        XXMMMML
       LDDDDDDLL
      LLMMLDDDDLL
      LLDDLMMLDDL
       LLDDDDLMM
        LMMMMMM

      """
    expect run_command("3 --seed 2 --keep room.txt --plan") == CommandResult { stdout: expected }
  })
}

// Each file has all of these names.
table Name | prefix: Str {
  plain    | ""
  dotted   | "./"
  detour   | "sub/../"
  absolute | "/here/"
  link     | "link-"
  far_link | "sub/link-"
  hard     | "hard-"
}

data Named { is_first: Bool, name: Name }

fn Named.file(self) -> Str {
  if @is_first { "first.txt" } else { "second.txt" }
}

fn Named.path(self) -> Text { "{@name.prefix}{@file()}" }

fn write_with_every_name(file: Str, contents: Str) {
  write_file(file, contents)
  main_host().run_function(() => {
    io.make_folders("sub")
    here = io.Folder.open_to_edit(".")
    file_details.make_symlink_below(here, "link-{file}", file)
    file_details.make_symlink_below(here, "sub/link-{file}", "../link-{file}")
    file_details.make_hard_link("./{file}", "./hard-{file}")
  })
}

fn all_files() -> Map<Text, List<u8>> { main_host().edit_disk(disk => copy disk.files) }

test "no run changes the marks, and a refused one changes no file" (
  keep: Named,
  out: Named,
  has_fault: Bool,
  has_seed: Bool,
  is_plan: Bool,
) with scenarios {
  with_tool(() => {
    marks = if has_fault { "?\n" } else { bath }
    for file in ["first.txt", "second.txt"] { write_with_every_name(file, marks) }
    before = all_files()
    options = "{if has_seed { " --seed 1" } else { "" }}{if is_plan { " --plan" } else { "" }}"
    result = run_command("3 --keep {keep.path()} --out {out.path()}{options}")
    expect read_file(keep.file()) == marks
    if keep.file() == out.file() {
      expect result == would_replace
    } else {
      expect result.exit_code == if has_fault { 1 } else { 0 }
    }

    expect (all_files() == before) == (result.exit_code != 0)
  })
}

test "marks that aren't an ordinary file are reported as they are with no --out" with scenarios {
  with_tool(() => {
    write_file("sub/room.txt", bath)
    for name in ["missing.txt", "sub", "/dev/null"] {
      expected = run_command("3 --keep {name}")
      expect expected.exit_code == 1 and run_command("3 --keep {name} --out {name}") == expected
    }
  })
}

test "--out replaces a copy of the marks, and a finished plan has nothing new" with scenarios {
  with_tool(() => {
    for name in ["room.txt", "copy.txt"] { write_file(name, "XX.\n...\n") }
    expect run_command("1 --seed 1 --keep room.txt --plan --out copy.txt") == CommandResult {}
    tiles = "# Lozenge floor 1 by 1 by 1, seed 1\n# Tiles: 1 light, 0 medium, 1 dark\n"
    expect read_file("copy.txt") == "{tiles}# New: 1 light, 0 medium, 1 dark\nXXL\nDDL\n"

    // Now it's all kept.
    expect run_command("1 --seed 1 --keep copy.txt --plan").stdout
      == "{tiles}# New: 0 light, 0 medium, 0 dark\nXXL\nDDL\n"
  })
}

// Expects exit code 1, just that reason, and nothing written.
fn check_refusal(side: Int, marks: Str, reason: Str) {
  for name in ["room.txt", "copy.txt"] { write_file(name, marks) }
  for options in ["--seed 1 --plan", "--out copy.txt"] {
    expect run_command("{side} --keep room.txt {options}")
      == CommandResult { exit_code: 1, stderr: "lozenge: {reason}\n" }
    expect read_file("room.txt") == marks and read_file("copy.txt") == marks
  }
}

test "a file that can't be read is refused" with scenarios {
  with_tool(() => {
    result = run_command("2 --keep missing.txt --out floor.svg")
    expect result.exit_code == 1 and result.stderr.contains("no such file or folder")
    expect result.stdout == "" and read_file("floor.svg") is none
  })
}

test "a plan of the wrong shape is refused" with scenarios {
  with_tool(() => {
    check_refusal(2, "...\n...\n", "this room needs 4 strips, but the plan has 2")
    check_refusal(2, " .....\n.......\n......\n .....\n", "line 3 needs 7 triangles, but has 6")

    // The tile in line 1 crosses a wall, but that comes later in the list.
    check_refusal(1, "D..\n..?\n", "line 2: triangle 3 isn't a dot, L, M, D, X or O")
  })
}

test "a plan isn't used for the mirror image of its room" with scenarios {
  with_tool(() => {
    marks = """
      # Lozenge floor 4 by 3 by 3, seed 1
      # Tiles: 12 light, 12 medium, 9 dark
         .......
        .........
       ....OO.....
      ............
      ...........
       .........
        .......

      """
    write_file("room.txt", marks)
    reason = "line 1: the plan is for a room of 4 by 3 by 3, not 3 by 4 by 3"
    expect run_command("3 4 3 --seed 1 --keep room.txt --plan")
      == CommandResult { exit_code: 1, stderr: "lozenge: {reason}\n" }

    expected = """
      # Lozenge floor 4 by 3 by 3, seed 1
      # Tiles: 12 light, 11 medium, 9 dark
      # New: 12 light, 11 medium, 9 dark
         MMMMLDD
        LDDDDLMML
       LLMMOOLDDLL
      LLMMMMLLMMLL
      LMMLDDLMMLL
       DDLMMMMLL
        DDDDDDL

      """
    check_plan("4 3 3 --seed 1", marks, expected)
  })
}

test "any title for another room is refused, before the wrong number of strips" with scenarios {
  with_tool(() => {
    dots = bath.replace("X", ".")
    titles = "# Lozenge floor 3 by 3 by 3, seed 1\n\n  # Lozenge floor 3 by 3 by 30\n"
    check_refusal(
      3,
      "{titles}{dots}".replace("\n", "\r\n"),
      "line 3: the plan is for a room of 3 by 3 by 30, not 3 by 3 by 3",
    )
    check_refusal(
      4,
      "# upstairs\n# Lozenge floor 3 by 3 by 3, seed 5\n{dots}",
      "line 2: the plan is for a room of 3 by 3 by 3, not 4 by 4 by 4",
    )
  })
}

// There are few of these, so that two rooms often have the same sides in some order.
type Tiny = Int where 1 <= it <= 3

test "a printed plan gives a floor just for its own room, wherever its title is" (
  own: [Tiny; 3],
  other: [Tiny; 3],
  place: u8,
  is_padded: Bool,
) with scenarios {
  with_tool(() => {
    [a, b, c] = own
    var lines = run_command("{a} {b} {c} --seed 1 --plan").stdout.lines().map(line => "{line}")
    title = lines.remove(0)
    at = Int(place) % (lines.size + 1)
    lines.insert(at, if is_padded { " \t{title} \r" } else { title })
    write_file("room.txt", lines.join("\n"))
    for [x, y, z] in [own, [b, a, c], [a, c, b], [c, b, a], other] {
      result = run_command("{x} {y} {z} --seed 1 --keep room.txt --plan")
      expect (result.exit_code == 0) == ([x, y, z] == own)
      if result.exit_code == 0 { continue }
      reason = "the plan is for a room of {a} by {b} by {c}, not {x} by {y} by {z}"
      expect result == CommandResult { exit_code: 1, stderr: "lozenge: line {at + 1}: {reason}\n" }
    }
  })
}

test "a misplaced mark is refused" with scenarios {
  with_tool(() => {
    check_refusal(
      2,
      "# a slip\n MD...\n.......\n.......\n .....\n",
      "line 2: a kept tile overlaps another",
    )
    check_refusal(
      3,
      "  .......\n .........\n....L......\n...........\n .........\n  .......\n",
      "line 3: a kept tile is not joined to a wall",
    )
  })
}

test "marks that can't be finished are refused, with the counts if they differ" with scenarios {
  with_tool(() => {
    reason = "the rest of the floor cannot be tiled"
    check_refusal(
      3,
      "  .......\n .........\n..........D\n...........\n ....D..D.\n  .......\n",
      reason,
    )
    check_refusal(1, "X..\n...\n", "{reason}: 2 of its triangles point up, and 3 down")
  })
}

test "a drain that's joined to a wall is laid around and drawn just as a fixture is"
    with scenarios {
  with_tool(() => {
    // It's on a wall, touches one with a corner, is joined through a tile, and joins a fixture.
    top = each(
      "OO.....\n.........\n...........",
      "..O....\n...O.....\n...........",
      "..L....\n.........\n....OO.....",
      ".OO....\n...XX....\n...........",
    )
    marks = "{top}\n...........\n.........\n......."
    write_file("drain.txt", marks)
    write_file("fixture.txt", marks.replace("O", "X"))
    for seed in 0..5 {
      picture = run_command("3 --seed {seed} --keep fixture.txt").stdout
      expect run_command("3 --seed {seed} --keep drain.txt") == CommandResult { stdout: picture }
    }
  })
}

// Expects that plan, and the same floor when the plan is read again.
fn check_plan(arguments: Str, marks: Str, expected: Str) {
  write_file("room.txt", marks)
  command = "{arguments} --keep room.txt --plan"
  expect run_command(command) == CommandResult { stdout: expected }
  write_file("room.txt", expected)
  expect run_command(command).stdout.lines()[3..] == expected.lines()[3..]
}

test "a fixture can be joined to a wall through the drain" with scenarios {
  with_tool(() => {
    marks = "  .OO....\n ...XX....\n...........\n...........\n .........\n  .......\n"
    expected = """
      # Lozenge floor 3 by 3 by 3, seed 4
      # Tiles: 9 light, 9 medium, 7 dark
      # New: 9 light, 9 medium, 7 dark
        LOODDDD
       LLLXXDDDD
      LLLLLDDDDDD
      LLLLLMMMMMM
       LLLMMMMMM
        LMMMMMM

      """
    check_plan("3 3 3 --seed 4", marks, expected)
  })
}

test "a drain of the wrong shape is refused, and so is a tile on one" with scenarios {
  with_tool(() => {
    reason = "a plan can have one drain, which is two triangles that share a side"
    (top, bottom) = ("  .......\n .........\n", " .........\n  .......\n")
    check_refusal(
      3,
      "# these meet only at a corner\n{top}.....O.....\n.....O.....\n{bottom}",
      "line 4: {reason}",
    )
    check_refusal(
      3,
      "  MD.....\n .........\n...OO.OO...\n...........\n{bottom}",
      "line 3: {reason}",
    )
    check_refusal(
      3,
      "{top}....OO.....\n....L......\n{bottom}",
      "line 4: a kept tile overlaps a fixture",
    )
    check_refusal(1, "O..\n....\n", "line 2 needs 3 triangles, but has 4")
  })
}

test "a drain can stand out on the open floor" with scenarios {
  with_tool(() => {
    upright = """
      # Lozenge floor 3 by 3 by 2, seed 1
      # Tiles: 8 light, 6 medium, 6 dark
      # New: 8 light, 5 medium, 5 dark
        MMLDD
       MMLLLDD
      MMLLOLLDD
      DDLLOLLMM
       DDLLLMM
        DDLMM

      """
    check_plan(
      "3 3 2 --seed 1",
      "  .....\n .......\n.M..O...D\n....O....\n .......\n  .....\n",
      upright,
    )
    slanted = """
      # Lozenge floor 3 by 2 by 3, seed 8
      # Tiles: 6 light, 8 medium, 6 dark
      # New: 6 light, 8 medium, 4 dark
        LDDDDDD
       LLLDDDDDD
      LLLLMMMMMM
      LLLOOMMMM
       LMMMMMM

      """
    check_plan(
      "3 2 3 --seed 8",
      "  ...D...\n ...D.....\n..........\n...OO....\n .......\n",
      slanted,
    )
  })
}

test "a free drain doesn't excuse other marks, and isn't counted as floor" with scenarios {
  with_tool(() => {
    check_refusal(
      3,
      "  .......\n .........\n....O.L....\n....O......\n .........\n  .......\n",
      "line 3: a kept tile is not joined to a wall",
    )
    check_refusal(
      3,
      "  X......\n .........\n....O......\n....O......\n .........\n  .......\n",
      "the rest of the floor cannot be tiled: 25 of its triangles point up, and 26 down",
    )
  })
}
