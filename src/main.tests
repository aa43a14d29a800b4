// These tests run the real main, with the real Python module, on a simulated machine.
import server/scenarios { CommandResult, run_command }

fn with_tool(scene: fn()) {
  files: List<(Str, [u8])> = [
    ("tomb.json", `{"sky": "Q3*[X1:N1]", "reed": "[#M17#]"}`),
    ("typo.json", `{"west": "A1:[B1", "east": "A1"}`),
    ("twice.json", `{"west": "A1", "west": "B1"}`),
  ]

  scenarios.run(main, autostart: false, files: files, scene)
}

test "check sums up each inscription" with scenarios {
  with_tool(() => {
    expect run_command("check tomb.json") == CommandResult {
      stdout: """
        sky: ok: 3 signs, 0 damaged, 2 restored
        reed: ok: 1 sign, 1 damaged, 0 restored

        """,
    }
  })
}

test "check goes on past a mistake, and exits with 1" with scenarios {
  with_tool(() => {
    expect run_command("check typo.json") == CommandResult {
      exit_code: 1,
      stdout: """
        west: refused: character 4: this bracket is never closed
        east: ok: 1 sign, 0 damaged, 0 restored

        """,
      stderr: "tomb: refused 1 of 2 inscriptions\n",
    }
  })
}

test "an archive that can't be used exits with 2" with scenarios {
  with_tool(() => {
    expect run_command("check none.json")
      == CommandResult { exit_code: 2, stderr: "tomb: none.json: no such file or folder\n" }
    expect run_command("check twice.json")
      == CommandResult { exit_code: 2, stderr: "tomb: twice.json: the name 'west' is used twice\n" }
  })
}
