// The command line, in rooms with no marks.
import server/scenarios { CommandResult, read_file, run_command }
import ./tool { with_tool }

test "one side makes a regular room, and three an uneven one" with scenarios {
  with_tool(() => {
    expect run_command("2").stdout.count("<polygon") == 12
    expect run_command("2 3 4").stdout.count("<polygon") == 26
  })
}

test "a wrong command line exits with 2 and draws nothing" with scenarios {
  with_tool(() => {
    for arguments in ["", "0", "-3", "65536", "2 2", "2 0 2", "2 2 2 2", "wide"] {
      result = run_command(arguments)
      expect result.exit_code == 2 and result.stdout == "" and result.stderr.contains("SIDE")
    }
  })
}

test "a seed is any 64-bit number" with scenarios {
  with_tool(() => {
    for seed in ["0", "18446744073709551615"] {
      expect run_command("2 --seed {seed}").stdout.contains(", seed {seed}</title>")
    }

    for seed in ["-1", "18446744073709551616", "lucky"] {
      result = run_command("2 --seed {seed}")
      expect result.exit_code == 2 and result.stdout == "" and result.stderr.contains("--seed")
    }
  })
}

// This room has over a million million tilings, so two of these wouldn't match by chance.
test "every bit of the seed changes the floor" with scenarios {
  with_tool(() => {
    seeds = [u64(0)] + List.filled_by(64, bit => u64(1) << bit)
    floors = seeds.map(seed => {
      run_command("6 --seed {seed}").stdout
        .lines()
        .filter(line => line.contains("<polygon"))
        .join("")
    })

    expect Set.of(floors).size == seeds.size
  })
}

test "without a seed, it picks a new one and says how to draw that floor again" with scenarios {
  with_tool(() => {
    first = run_command("4")
    option = first.stderr.trim().strip_prefix("lozenge: using ") else panic("no seed was reported")
    expect run_command("4 {option}") == CommandResult { stdout: first.stdout }
    expect run_command("4").stderr != first.stderr
  })
}

test "--threads takes any positive number, and doesn't change the floor" with scenarios {
  with_tool(() => {
    expected = run_command("5 --seed 9")
    for threads in [1, 3, 1000] {
      expect run_command("5 --seed 9 --threads {threads}") == expected
    }

    expect run_command("5 --threads 0").exit_code == 2
  })
}

test "--plan writes a plan instead of the picture, also with --out" with scenarios {
  with_tool(() => {
    expected = """
      # Lozenge floor 3 by 2 by 1, seed 7
      # Tiles: 6 light, 3 medium, 2 dark
        MML
       MMLLL
      LDDLLL
      LMMLL
       DDL

      """
    expect run_command("3 2 1 --seed 7 --plan") == CommandResult { stdout: expected }
    expect run_command("3 2 1 --seed 7 --plan --out plan.txt") == CommandResult {}
    expect read_file("plan.txt") == expected
  })
}
