// Reading and saving files, and never changing the marks.
import file_details
import io
import server/scenarios { CommandResult, main_host, read_file, run_command, write_file }
import ./tool { bath, with_tool }

const would_replace = CommandResult {
  exit_code: 2,
  stderr: "lozenge: --out would replace the marks (see --help)\n",
}

// Each file has all of these names.
table Name | prefix: Str {
  plain    | ""
  dotted   | "./"
  detour   | "sub/../"
  absolute | "/here/"
  link     | "link-"
  far_link | "sub/link-"
  hard     | "hard-"
}

data Named { is_first: Bool, name: Name }

fn Named.file(self) -> Str {
  if @is_first { "first.txt" } else { "second.txt" }
}

fn Named.path(self) -> Text { "{@name.prefix}{@file()}" }

fn write_with_every_name(file: Str, contents: Str) {
  write_file(file, contents)
  main_host().run_function(() => {
    io.make_folders("sub")
    here = io.Folder.open_to_edit(".")
    file_details.make_symlink_below(here, "link-{file}", file)
    file_details.make_symlink_below(here, "sub/link-{file}", "../link-{file}")
    file_details.make_hard_link("./{file}", "./hard-{file}")
  })
}

fn all_files() -> Map<Text, List<u8>> { main_host().edit_disk(disk => copy disk.files) }

test "--out saves what would have been printed" with scenarios {
  with_tool(() => {
    expect run_command("2 --seed 1 --out floor.svg") == CommandResult {}
    expect read_file("floor.svg") == run_command("2 --seed 1").stdout
  })
}

test "a picture that can't be saved exits with 1" with scenarios {
  with_tool(() => {
    result = run_command("2 --out missing/floor.svg")
    expect result.exit_code == 1 and result.stderr.contains("no such file or folder")
  })
}

test "--out replaces a copy of the marks, and a finished plan has nothing new" with scenarios {
  with_tool(() => {
    for name in ["room.txt", "copy.txt"] { write_file(name, "XX.\n...\n") }
    expect run_command("1 --seed 1 --keep room.txt --plan --out copy.txt") == CommandResult {}
    tiles = "# Lozenge floor 1 by 1 by 1, seed 1\n# Tiles: 1 light, 0 medium, 1 dark\n"
    expect read_file("copy.txt") == "{tiles}# New: 1 light, 0 medium, 1 dark\nXXL\nDDL\n"

    // Now it's all kept.
    expect run_command("1 --seed 1 --keep copy.txt --plan").stdout
      == "{tiles}# New: 0 light, 0 medium, 0 dark\nXXL\nDDL\n"
  })
}

test "a plan that's saved over an old file reads back, and another seed leaves it as it is"
    with scenarios {
  with_tool(() => {
    write_file("done.txt", "an old file\n")
    expect run_command("2 4 3 --seed 11 --plan -o done.txt") == CommandResult {}
    expect read_file("done.txt") == run_command("2 4 3 --seed 11 --plan").stdout

    expected = """
      # Lozenge floor 2 by 4 by 3, seed 12
      # Tiles: 8 light, 6 medium, 12 dark
      # New: 0 light, 0 medium, 0 dark
       LDDDDDD
      LLMMLDDDD
      LLDDLMMMML
       LLDDDDDDLL
        LMMMMLDDL
         DDDDLMM

      """
    expect run_command("2 4 3 --seed 12 --keep done.txt --plan")
      == CommandResult { stdout: expected }
  })
}

test "a file that can't be read is refused" with scenarios {
  with_tool(() => {
    result = run_command("2 --keep missing.txt --out floor.svg")
    expect result.exit_code == 1 and result.stderr.contains("no such file or folder")
    expect result.stdout == "" and read_file("floor.svg") is none
  })
}

test "marks that aren't an ordinary file are reported as they are with no --out" with scenarios {
  with_tool(() => {
    write_file("sub/room.txt", bath)
    for name in ["missing.txt", "sub", "/dev/null"] {
      expected = run_command("3 --keep {name}")
      expect expected.exit_code == 1 and run_command("3 --keep {name} --out {name}") == expected
    }
  })
}

test "--out can't name the file that --keep reads" with scenarios {
  with_tool(() => {
    write_file("room.txt", bath)
    expect run_command("3 --seed 1 --keep room.txt --out room.txt") == would_replace
    expect run_command("3 --seed 1 --keep room.txt --plan --out ./room.txt") == would_replace
    expect read_file("room.txt") == bath

    // So another seed still gives another floor.
    expected = """
      # Lozenge floor 3 by 3 by 3, seed 2
      # Tiles: 9 light, 8 medium, 9 dark
      # New: 9 light, 8 medium, 9 dark
        XXMMMML
       LDDDDDDLL
      LLMMLDDDDLL
      LLDDLMMLDDL
       LLDDDDLMM
        LMMMMMM

      """
    expect run_command("3 --seed 2 --keep room.txt --plan") == CommandResult { stdout: expected }
  })
}

test "no run changes the marks, and a refused one changes no file" (
  keep: Named,
  out: Named,
  has_fault: Bool,
  has_seed: Bool,
  is_plan: Bool,
) with scenarios {
  with_tool(() => {
    marks = if has_fault { "?\n" } else { bath }
    for file in ["first.txt", "second.txt"] { write_with_every_name(file, marks) }
    before = all_files()
    options = "{if has_seed { " --seed 1" } else { "" }}{if is_plan { " --plan" } else { "" }}"
    result = run_command("3 --keep {keep.path()} --out {out.path()}{options}")
    expect read_file(keep.file()) == marks
    if keep.file() == out.file() {
      expect result == would_replace
    } else {
      expect result.exit_code == if has_fault { 1 } else { 0 }
    }

    expect (all_files() == before) == (result.exit_code != 0)
  })
}
