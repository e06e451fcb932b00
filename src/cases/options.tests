// The command line, in rooms with no marks.
import server/scenarios { CommandResult, read_file, run_command }
import ./tool { with_tool }

test "one side makes a regular room, and three an uneven one" with scenarios {
  with_tool(() => {
    expect run_command("2").stdout.count("<polygon") == 12
    expect run_command("2 3 4").stdout.count("<polygon") == 26
  })
}

test "a wrong command line exits with 2 and draws nothing" with scenarios {
  with_tool(() => {
    for arguments in ["", "0", "-3", "65536", "2 2", "2 0 2", "2 2 2 2", "wide", "3 4 --seed 1"] {
      result = run_command(arguments)
      expect result.exit_code == 2 and result.stdout == "" and result.stderr.contains("SIDE")
    }
  })
}

test "a seed is any 64-bit number" with scenarios {
  with_tool(() => {
    for seed in ["0", "18446744073709551615"] {
      expect run_command("2 --seed {seed}").stdout.contains(", seed {seed}</title>")
    }

    for seed in ["-1", "18446744073709551616", "lucky"] {
      result = run_command("2 --seed {seed}")
      expect result.exit_code == 2 and result.stdout == "" and result.stderr.contains("--seed")
    }
  })
}

test "the largest seed draws its own picture of an uneven room" with scenarios {
  with_tool(() => {
    expected = """
      <svg xmlns="http://www.w3.org/2000/svg" width="753" height="900" viewBox="-56 -90 138 165">
      <title>Lozenge floor 2 by 1 by 2, seed 18446744073709551615</title>
      <rect x="-56" y="-90" width="138" height="165" fill="#f7f3ea"/>
      <g stroke="#f7f3ea" stroke-width="2" stroke-linejoin="round">
      <g fill="#1f4a63">
      <polygon points="-26,-45 0,-60 0,-30 -26,-15"/>
      <polygon points="26,15 52,0 52,30 26,45"/>
      </g>
      <g fill="#4fa3a5">
      <polygon points="26,-45 26,-15 0,-30 0,-60"/>
      <polygon points="52,-30 52,0 26,-15 26,-45"/>
      <polygon points="0,0 0,30 -26,15 -26,-15"/>
      <polygon points="26,15 26,45 0,30 0,0"/>
      </g>
      <g fill="#f0cf8e">
      <polygon points="0,0 -26,-15 0,-30 26,-15"/>
      <polygon points="26,15 0,0 26,-15 52,0"/>
      </g>
      </g>
      </svg>

      """
    expect run_command("2 1 2 --seed 18446744073709551615 --threads 3")
      == CommandResult { stdout: expected }
  })
}

// This room has over a million million tilings, so two of these wouldn't match by chance.
test "every bit of the seed changes the floor" with scenarios {
  with_tool(() => {
    seeds = [u64(0)] + List.filled_by(64, bit => u64(1) << bit)
    floors = seeds.map(seed => {
      run_command("6 --seed {seed}").stdout
        .lines()
        .filter(line => line.contains("<polygon"))
        .join("")
    })

    expect Set.of(floors).size == seeds.size
  })
}

test "without a seed, it picks a new one and says how to draw that floor again" with scenarios {
  with_tool(() => {
    first = run_command("4")
    option = first.stderr.trim().strip_prefix("lozenge: using ") else panic("no seed was reported")
    expect run_command("4 {option}") == CommandResult { stdout: first.stdout }
    expect run_command("4").stderr != first.stderr
  })
}

test "--threads takes any positive number, and doesn't change the floor" with scenarios {
  with_tool(() => {
    expected = run_command("5 --seed 9")
    for threads in [1, 3, 1000] {
      expect run_command("5 --seed 9 --threads {threads}") == expected
    }

    expect run_command("5 --threads 0").exit_code == 2
  })
}

test "--plan writes a plan instead of the picture, also with --out" with scenarios {
  with_tool(() => {
    expected = """
      # Lozenge floor 3 by 2 by 1, seed 7
      # Tiles: 6 light, 3 medium, 2 dark
        MML
       MMLLL
      LDDLLL
      LMMLL
       DDL

      """
    expect run_command("3 2 1 --seed 7 --plan") == CommandResult { stdout: expected }
    expect run_command("3 2 1 --seed 7 --plan --out plan.txt") == CommandResult {}
    expect read_file("plan.txt") == expected
  })
}
