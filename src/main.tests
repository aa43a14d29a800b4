// These tests run the real main, with the real Python module, on a simulated machine.
import server/scenarios { CommandResult, run_command, write_file }
import ./samples { DrawnProportions, Wall }

fn with_tool(scene: fn()) {
  files: List<(Str, [u8])> = [
    ("tomb.json", `{"sky": "Q3*[X1:N1]", "reed": "[#M17#]"}`),
    ("typo.json", `{"west": "A1:[B1", "east": "A1"}`),
    ("twice.json", `{"west": "A1", "west": "B1"}`),
    ("signs.csv", "sign,width,height\nQ3,0.4,0.4\nX1,0.4,0.3\nN1,1,0.3\n"),
    ("flat.csv", "sign,width,height\nQ3,0.4,0\n"),
    ("latin.csv", [0xe9]),
    ("empty.csv", ""),
    ("headless.csv", "M17,0.3,1\n"),
    ("thin.csv", "sign,width,height\nM17,0.0001,2\n"),
    ("twice.csv", "sign,width,height\nA1,1,1\nB1,0.5,1\nN1,1,0.45\nW1,20,20\nB1,0.5,1\n"),
    ("large.csv", "sign,width,height\nA1,1,1\nB1,0.5,1\nN1,1,0.45\nW1,20,20\n"),
    ("s.csv", "sign,width,height\nA1,1,1\nB1,0.5,1\nN1,1,0.45\nQ1,0.45,0.45\nW1,100,0.0001\n"),
  ]

  scenarios.run(main, autostart: false, files: files, scene)
}

// What a test types after a drawn wall's code, so that some codes are refused.
table Ending | typed: Str {
  nothing    | ""
  line_end   | "-!"
  unlisted   | "-Z9*Z8"
  unfinished | "-Z9:"
}

// ## What check reports

test "check sums up each inscription" with scenarios {
  with_tool(() => {
    expect run_command("check tomb.json") == CommandResult {
      stdout: """
        sky: ok: 3 signs, 0 damaged, 2 restored
        reed: ok: 1 sign, 1 damaged, 0 restored

        """,
    }
  })
}

test "check counts gaps and cartouches, if there are any" with scenarios {
  with_tool(() => {
    write_file(
      "w.json",
      `{"king": "M23-<-N5-[Y5]:/-L1->-//", "lost": "//-[//]-!/", "two": "<N5>-[#<A1#]-B1[>]-!", "plain": "Q3*[X1:N1]"}`,
    )
    expect run_command("check w.json") == CommandResult {
      stdout: """
        king: ok: 4 signs, 0 damaged, 1 restored, 2 gaps, 1 cartouche
        lost: ok: 0 signs, 0 damaged, 0 restored, 3 gaps
        two: ok: 3 signs, 1 damaged, 0 restored, 2 cartouches
        plain: ok: 3 signs, 0 damaged, 2 restored

        """,
    }

    write_file("w.json", `{"good": "<A1-//>", "thin": "W1", "new": "<Z9-/>-Z8"}`)
    expect run_command("check w.json --signs s.csv --columns") == CommandResult {
      exit_code: 1,
      stdout: """
        good: ok: 1 sign, 0 damaged, 0 restored, 1 gap, 1 cartouche
        thin: refused: W1 would shrink to nothing in its group
        new: refused: no proportions were supplied for Z9, Z8

        """,
      stderr: "tomb: refused 2 of 3 inscriptions\n",
    }
  })
}

test "check counts a sign inside both kinds of bracket as restored" with scenarios {
  with_tool(() => {
    write_file(
      "w.json",
      `{"a": "[#A1-[B1#]-A1]", "b": "[A1[#]-B1#]", "c": "[#A1#][-B1]", "d": "Aa15-N35a"}`,
    )
    expect run_command("check w.json") == CommandResult {
      stdout: """
        a: ok: 3 signs, 1 damaged, 2 restored
        b: ok: 2 signs, 1 damaged, 1 restored
        c: ok: 2 signs, 1 damaged, 1 restored
        d: ok: 2 signs, 0 damaged, 0 restored

        """,
    }
  })
}

test "check goes on past a mistake, and exits with 1" with scenarios {
  with_tool(() => {
    expect run_command("check typo.json") == CommandResult {
      exit_code: 1,
      stdout: """
        west: refused: character 4: this bracket is never closed
        east: ok: 1 sign, 0 damaged, 0 restored

        """,
      stderr: "tomb: refused 1 of 2 inscriptions\n",
    }
  })
}

// ## What layout prints

test "layout prints the nested boxes, in either direction" with scenarios {
  with_tool(() => {
    expect run_command("layout tomb.json sky --signs signs.csv") == CommandResult {
      stdout: """
        inscription at 0,0 size 1.1x1.1
          line at 0,0 size 1.1x1.1
            stack at 0,0 size 1.1x1.1
              row at 0,0 size 1.1x0.6111
                Q3 intact at 0.075,0.1055 size 0.4x0.4
                [X1] restored at 0.625,0.1555 size 0.4x0.3
              [N1] restored at 0.05,0.7055 size 1x0.3

        """,
    }

    backward = run_command("layout tomb.json sky --signs signs.csv --direction right-to-left")
    expect backward.stdout.lines()[4..6] == [
      "        Q3 intact at 0.625,0.1055 size 0.4x0.4",
      "        [X1] restored at 0.075,0.1555 size 0.4x0.3",
    ]
  })
}

test "layout keeps a restoration that starts inside parentheses and ends outside" with scenarios {
  with_tool(() => {
    write_file("w.json", `{"wall": "B1*(N1:[N1)-A1]"}`)
    expect run_command("layout w.json wall --signs s.csv") == CommandResult {
      stdout: """
        inscription at 0,0 size 2.8x1.1
          line at 0,0 size 2.8x1.1
            row at 0,0 size 1.7x1.1
              B1 intact at 0.05,0.05 size 0.5x1
              stack at 0.6,0 size 1.1x1.1
                N1 intact at 0.65,0.05 size 1x0.45
                [N1] restored at 0.65,0.6 size 1x0.45
            [A1] restored at 1.75,0.05 size 1x1

        """,
    }
  })
}

test "a line may end in -!, and the last line may have a line end too" with scenarios {
  with_tool(() => {
    write_file(
      "w.json",
      `
        {"a": "Q3-X1-!N1", "b": "Q3-X1-!N1-!", "c": "Q3!", "d": "Q3 -\n! X1 - !\n",
         "e": "[#Q3-#]![X1-!]N1"}
        `,
    )
    expect run_command("check w.json") == CommandResult {
      stdout: """
        a: ok: 3 signs, 0 damaged, 0 restored
        b: ok: 3 signs, 0 damaged, 0 restored
        c: ok: 1 sign, 0 damaged, 0 restored
        d: ok: 2 signs, 0 damaged, 0 restored
        e: ok: 3 signs, 1 damaged, 1 restored

        """,
    }

    write_file("w.json", `{"door": "A1-[#B1-#]![B1-!]"}`)
    expect run_command("layout w.json door --signs s.csv --direction right-to-left")
      == CommandResult {
        stdout: """
          inscription at 0,0 size 1.7x2.2
            line at 0,0 size 1.7x1.1
              A1 intact at 0.65,0.05 size 1x1
              B1 damaged at 0.05,0.05 size 0.5x1
            line at 1.1,1.1 size 0.6x1.1
              [B1] restored at 1.15,1.15 size 0.5x1

          """,
      }
  })
}

test "layout turns each line into a column" with scenarios {
  with_tool(() => {
    write_file("w.json", `{"wall": "A1-Q1*[Q1-N1]-A1*A1!B1-//", "jamb": "A1-B1*[B1]!B1"}`)
    expect run_command("layout w.json wall --signs s.csv --direction right-to-left --columns")
      == CommandResult {
        stdout: """
          inscription at 0,0 size 2.2x2.75
            column at 1.1,0 size 1.1x2.75
              A1 intact at 1.15,0.05 size 1x1
              row at 1.1,1.1 size 1.1x0.55
                Q1 intact at 1.7,1.15 size 0.45x0.45
                [Q1] restored at 1.15,1.15 size 0.45x0.45
              [N1] restored at 1.15,1.7 size 1x0.45
              row at 1.1,2.2 size 1.1x0.55
                A1 intact at 1.675,2.225 size 0.5x0.5
                A1 intact at 1.125,2.225 size 0.5x0.5
            column at 0,0 size 1.1x2.2
              B1 intact at 0.3,0.05 size 0.5x1
              gap at 0,1.1 size 1.1x1.1

          """,
      }

    expect run_command("layout w.json jamb --signs s.csv --columns --direction right-to-left")
      == CommandResult {
        stdout: """
          inscription at 0,0 size 2.2x2.1084
            column at 1.1,0 size 1.1x2.1084
              A1 intact at 1.15,0.05 size 1x1
              row at 1.1,1.1 size 1.1x1.0084
                B1 intact at 1.6959,1.1459 size 0.4583x0.9166
                [B1] restored at 1.1459,1.1459 size 0.4583x0.9166
            column at 0,0 size 1.1x1.1
              B1 intact at 0.3,0.05 size 0.5x1

          """,
      }
  })
}

test "a gap is laid out as its whole share, and isn't counted as a sign" with scenarios {
  with_tool(() => {
    write_file("w.json", `{"wall": "//-[Q1*/]:[#N1#]-/", "lost": "[#/#]"}`)
    expect run_command("check w.json --signs s.csv").stdout.lines() == [
      "wall: ok: 2 signs, 1 damaged, 1 restored, 3 gaps",
      "lost: ok: 0 signs, 0 damaged, 0 restored, 1 gap",
    ]

    expect run_command("layout w.json wall --signs s.csv") == CommandResult {
      stdout: """
        inscription at 0,0 size 2.75x1.1
          line at 0,0 size 2.75x1.1
            gap at 0,0 size 1.1x1.1
            stack at 1.1,0 size 1.1x1.1
              row at 1.1,0 size 1.1x0.55
                [Q1] restored at 1.15,0.05 size 0.45x0.45
                gap at 1.65,0 size 0.55x0.55
              N1 damaged at 1.15,0.6 size 1x0.45
            gap at 2.2,0 size 0.55x1.1

        """,
    }
  })
}

test "the full outline gives the condition of each sign and ring end" with scenarios {
  with_tool(() => {
    write_file("w.json", `{"wall": "B1-<-A1-N1:[#N1->#]"}`)
    expect run_command("layout w.json wall --signs s.csv") == CommandResult {
      stdout: """
        inscription at 0,0 size 2.86x1.1
          line at 0,0 size 2.86x1.1
            B1 intact at 0.05,0.05 size 0.5x1
            cartouche at 0.6,0 size 2.26x1.1
              ring-start intact at 0.6,0 size 0.25x1.1
              A1 intact at 0.89,0.15 size 0.8x0.8
              stack at 1.73,0.11 size 0.88x0.88
                N1 intact at 1.77,0.15 size 0.8x0.36
                N1 damaged at 1.77,0.59 size 0.8x0.36
              ring-end damaged at 2.61,0 size 0.25x1.1

        """,
    }
  })
}

test "a cartouche is laid out in a line or a column, with brackets that cut across it"
    with scenarios {
  with_tool(() => {
    write_file("w.json", `{"wall": "B1-[<-A1]-N1:[#N1->#]"}`)
    expect run_command("layout w.json wall --signs s.csv --direction right-to-left")
      == CommandResult {
        stdout: """
          inscription at 0,0 size 2.86x1.1
            line at 0,0 size 2.86x1.1
              B1 intact at 2.31,0.05 size 0.5x1
              cartouche at 0,0 size 2.26x1.1
                ring-start restored at 2.01,0 size 0.25x1.1
                [A1] restored at 1.17,0.15 size 0.8x0.8
                stack at 0.25,0.11 size 0.88x0.88
                  N1 intact at 0.29,0.15 size 0.8x0.36
                  N1 damaged at 0.29,0.59 size 0.8x0.36
                ring-end damaged at 0,0 size 0.25x1.1

          """,
      }

    write_file("w.json", `{"wall": "<N1-/*Q1-[A1>]-B1!Q1"}`)
    expect run_command("layout w.json wall --signs s.csv --columns") == CommandResult {
      stdout: """
        inscription at 0,0 size 2.2x3.36
          column at 0,0 size 1.1x3.36
            cartouche at 0,0 size 1.1x2.26
              ring-start intact at 0,0 size 1.1x0.25
              N1 intact at 0.15,0.29 size 0.8x0.36
              row at 0.11,0.69 size 0.88x0.44
                gap at 0.11,0.69 size 0.44x0.44
                Q1 intact at 0.59,0.73 size 0.36x0.36
              [A1] restored at 0.15,1.17 size 0.8x0.8
              ring-end restored at 0,2.01 size 1.1x0.25
            B1 intact at 0.3,2.31 size 0.5x1
          column at 1.1,0 size 1.1x0.55
            Q1 intact at 1.425,0.05 size 0.45x0.45

        """,
    }
  })
}

// It has a ring, a damaged sign, a gap, and a restored sign with next to no margin.
const full_picture: [u8] = embed "golden/command-full.svg"

test "layout prints a whole picture in the full style" with scenarios {
  with_tool(() => {
    write_file("w.json", `{"wall": "[<]B1>-[#A1#]-/-[W1]"}`)
    expect run_command("layout w.json wall --signs large.csv --format svg")
      == CommandResult { stdout: full_picture.utf8_lossy() }
  })
}

// ## What layout prints with --plain

test "--plain leaves the conditions out of the outline" with scenarios {
  with_tool(() => {
    write_file("w.json", `{"wall": "A1-Q1*[#Q1:N1#]!B1"}`)
    expect run_command("layout w.json wall --signs s.csv --plain") == CommandResult {
      stdout: """
        inscription at 0,0 size 2.2x2.2
          line at 0,0 size 2.2x1.1
            A1 at 0.05,0.05 size 1x1
            stack at 1.1,0 size 1.1x1.1
              row at 1.1,0 size 1.1x0.55
                Q1 at 1.15,0.05 size 0.45x0.45
                Q1 at 1.7,0.05 size 0.45x0.45
              N1 at 1.15,0.6 size 1x0.45
          line at 0,1.1 size 0.6x1.1
            B1 at 0.05,1.15 size 0.5x1

        """,
    }

    write_file("w.json", `{"wall": "B1-<-A1-N1:[#N1->#]"}`)
    expect run_command("layout w.json wall --signs s.csv --plain --direction right-to-left")
      == CommandResult {
        stdout: """
          inscription at 0,0 size 2.86x1.1
            line at 0,0 size 2.86x1.1
              B1 at 2.31,0.05 size 0.5x1
              cartouche at 0,0 size 2.26x1.1
                ring-start at 2.01,0 size 0.25x1.1
                A1 at 1.17,0.15 size 0.8x0.8
                stack at 0.25,0.11 size 0.88x0.88
                  N1 at 0.29,0.15 size 0.8x0.36
                  N1 at 0.29,0.59 size 0.8x0.36
                ring-end at 0,0 size 0.25x1.1

          """,
      }

    write_file("w.json", `{"wall": "[#<A1#]-N1>!Q1*Q1-B1"}`)
    expect run_command(
      "layout w.json wall --signs s.csv --columns --direction right-to-left --format text --plain"
    )
      == CommandResult {
        stdout: """
          inscription at 0,0 size 2.2x1.82
            column at 1.1,0 size 1.1x1.82
              cartouche at 1.1,0 size 1.1x1.82
                ring-start at 1.1,0 size 1.1x0.25
                A1 at 1.25,0.29 size 0.8x0.8
                N1 at 1.25,1.17 size 0.8x0.36
                ring-end at 1.1,1.57 size 1.1x0.25
            column at 0,0 size 1.1x1.65
              row at 0,0 size 1.1x0.55
                Q1 at 0.6,0.05 size 0.45x0.45
                Q1 at 0.05,0.05 size 0.45x0.45
              B1 at 0.3,0.6 size 0.5x1

          """,
      }
  })
}

test "a plain outline brackets just the restored ring ends, and never a gap" with scenarios {
  with_tool(() => {
    write_file("w.json", `{"wall": "[<A1]-B1[>]"}`)
    expect run_command("layout w.json wall --signs s.csv --plain") == CommandResult {
      stdout: """
        inscription at 0,0 size 1.86x1.1
          line at 0,0 size 1.86x1.1
            cartouche at 0,0 size 1.86x1.1
              [ring-start] at 0,0 size 0.25x1.1
              [A1] at 0.29,0.15 size 0.8x0.8
              B1 at 1.17,0.15 size 0.4x0.8
              [ring-end] at 1.61,0 size 0.25x1.1

        """,
    }

    write_file("w.json", `{"wall": "[#<N1#]-[A1>]"}`)
    expect run_command("layout w.json wall --signs s.csv --plain --columns") == CommandResult {
      stdout: """
        inscription at 0,0 size 1.1x1.82
          column at 0,0 size 1.1x1.82
            cartouche at 0,0 size 1.1x1.82
              ring-start at 0,0 size 1.1x0.25
              N1 at 0.15,0.29 size 0.8x0.36
              [A1] at 0.15,0.73 size 0.8x0.8
              [ring-end] at 0,1.57 size 1.1x0.25

        """,
    }

    write_file("w.json", `{"wall": "//-[B1]-[#/#]"}`)
    expect run_command("layout w.json wall --signs s.csv --plain --direction right-to-left")
      == CommandResult {
        stdout: """
          inscription at 0,0 size 2.25x1.1
            line at 0,0 size 2.25x1.1
              gap at 1.15,0 size 1.1x1.1
              [B1] at 0.6,0.05 size 0.5x1
              gap at 0,0 size 0.55x1.1

          """,
      }
  })
}

test "--plain still shows what's lost, in either format" with scenarios {
  with_tool(() => {
    write_file("w.json", `{"wall": "[<A1]-//>"}`)
    expect run_command("layout w.json wall --signs s.csv --plain") == CommandResult {
      stdout: """
        inscription at 0,0 size 2.26x1.1
          line at 0,0 size 2.26x1.1
            cartouche at 0,0 size 2.26x1.1
              [ring-start] at 0,0 size 0.25x1.1
              [A1] at 0.29,0.15 size 0.8x0.8
              gap at 1.13,0.11 size 0.88x0.88
              ring-end at 2.01,0 size 0.25x1.1

        """,
    }

    picture = run_command("layout w.json wall --signs s.csv --plain --format svg").stdout
    expect picture.contains(">1 [A1]</text>") and picture.contains(">gap</text>")
    expect not picture.contains("hatched") and not picture.contains(`id="key"`)
  })
}

const plain_picture: [u8] = embed "golden/command-plain.svg"

test "layout prints a whole picture in the plain style" with scenarios {
  with_tool(() => {
    write_file("w.json", `{"wall": "[<]B1>-[#A1#]!/-[W1]"}`)
    options = "--format svg --plain --columns --direction right-to-left"
    expect run_command("layout w.json wall --signs large.csv {options}")
      == CommandResult { stdout: plain_picture.utf8_lossy() }
  })
}

// ## Codes that are refused

test "check says what's wrong with a bracket or a character, and where" with scenarios {
  with_tool(() => {
    write_file(
      "w.json",
      `
        {"a": "A1-[B1", "b": "A1]", "c": "[[A1]]", "d": "A1[-]B1", "e": "A1-b1", "f": "A1&B1",
         "g": "///", "h": ":[A1"}
        `,
    )
    expect run_command("check w.json") == CommandResult {
      exit_code: 1,
      stdout: """
        a: refused: character 4: this bracket is never closed
        b: refused: character 3: this bracket was never opened
        c: refused: character 2: a bracket of this kind is already open
        d: refused: character 3: this bracket has no sign inside it
        e: refused: character 4: expected a sign number, such as A1, Aa15 or N35a
        f: refused: character 3: this character isn't part of the notation
        g: refused: character 3: expected one of the marks - : * !
        h: refused: character 2: this bracket is never closed

        """,
      stderr: "tomb: refused 8 of 8 inscriptions\n",
    }
  })
}

test "a - or a ! that's out of place is refused, and so is a missing mark" with scenarios {
  with_tool(() => {
    write_file(
      "w.json",
      `
        {"a": "Q3-!!N1", "b": "!Q3", "c": "Q3--X1", "d": "Q3!-X1", "e": "Q3-",
         "f": "Q3-!X1 N1", "g": "(Q3-!X1)"}
        `,
    )
    expect run_command("check w.json") == CommandResult {
      exit_code: 1,
      stdout: """
        a: refused: character 5: expected a sign or a group
        b: refused: character 1: expected a sign or a group
        c: refused: character 4: expected a sign or a group
        d: refused: character 4: expected a sign or a group
        e: refused: character 4: expected a sign or a group
        f: refused: character 8: expected one of the marks - : * !
        g: refused: character 4: expected : or * or the ) that ends the group

        """,
      stderr: "tomb: refused 7 of 7 inscriptions\n",
    }
  })
}

test "a cartouche that's out of place is refused at the first character that doesn't fit"
    with scenarios {
  with_tool(() => {
    for (code, reason) in [
      ("N1:<A1>", "character 4: a cartouche must be a whole block of its line"),
      ("<A1!B1>", "character 4: expected - or : or * or the > that ends the cartouche"),
    ] {
      write_file("w.json", "\{\"wall\": \"{code}\"}")
      expect run_command("layout w.json wall --signs s.csv")
        == CommandResult { exit_code: 1, stderr: "tomb: wall: {reason}\n" }
    }
  })
}

test "neither command accepts an inscription that the old reader reads differently" with scenarios {
  with_tool(() => {
    reason = "sign 2 is X1, but the old reader has N1"
    OldReader.flat_signs.answer_next(["Q3", "N1", "X1"])
    expect run_command("layout tomb.json sky --signs signs.csv --format {each("text", "svg")}")
      == CommandResult { exit_code: 1, stderr: "tomb: sky: {reason}\n" }

    OldReader.flat_signs.answer_next(["Q3", "N1", "X1"])
    expect run_command("check tomb.json") == CommandResult {
      exit_code: 1,
      stdout: "sky: refused: {reason}\nreed: ok: 1 sign, 1 damaged, 0 restored\n",
      stderr: "tomb: refused 1 of 2 inscriptions\n",
    }
  })
}

// ## Refusals to lay out

test "layout prints nothing but the reason when it can't go on" with scenarios {
  with_tool(() => {
    for (arguments, exit_code, reason) in [
      (
        "typo.json west --signs signs.csv",
        u8(1),
        "west: character 4: this bracket is never closed",
      ),
      ("tomb.json reed --signs signs.csv", 1, "reed: no proportions were supplied for M17"),
      ("tomb.json reed --signs thin.csv", 1, "reed: M17 would shrink to nothing in its group"),
      ("tomb.json sky --signs latin.csv", 2, "latin.csv: it isn't UTF-8"),
      ("tomb.json sky --signs twice.csv", 2, "twice.csv: line 6: B1 is listed twice"),
      ("tomb.json roof --signs signs.csv", 2, "tomb.json: there's no inscription named roof"),
      (
        "tomb.json sky --signs flat.csv",
        2,
        "flat.csv: height: must be more than 0 and at most 100, on line 2",
      ),
    ] {
      expect run_command("layout {arguments}")
        == CommandResult { exit_code, stderr: "tomb: {reason}\n" }
    }
  })
}

test "layout names all of the missing signs" with scenarios {
  with_tool(() => {
    write_file("w.json", `{"new": "Z9-A1-[Z8]-Z9"}`)
    expect run_command("layout w.json new --signs s.csv") == CommandResult {
      exit_code: 1,
      stderr: "tomb: new: no proportions were supplied for Z9, Z8\n",
    }
  })
}

test "check refuses what layout would, but only if it's given the proportions" with scenarios {
  with_tool(() => {
    write_file(
      "w.json",
      `
        {"good": "A1-[B1]", "new": "Z9-A1-[Z8]-Z9", "wrong": "Z9:", "thin": "W1:A1", "both": "W1:A1-Z7"}
        `,
    )
    expect run_command("check w.json --signs s.csv") == CommandResult {
      exit_code: 1,
      stdout: """
        good: ok: 2 signs, 0 damaged, 1 restored
        new: refused: no proportions were supplied for Z9, Z8
        wrong: refused: character 4: expected a sign or a group
        thin: refused: W1 would shrink to nothing in its group
        both: refused: no proportions were supplied for Z7

        """,
      stderr: "tomb: refused 4 of 5 inscriptions\n",
    }

    expect run_command("check w.json").stderr == "tomb: refused 1 of 5 inscriptions\n"
  })
}

test "check tries columns only if it's asked to, and has proportions" with scenarios {
  with_tool(() => {
    write_file("w.json", `{"flat": "W1", "tall": "T1"}`)
    write_file("t.csv", "sign,width,height\nW1,100,0.0001\nT1,0.0001,100\n")
    expect run_command("check w.json --signs t.csv").stdout.lines() == [
      "flat: ok: 1 sign, 0 damaged, 0 restored",
      "tall: refused: T1 would shrink to nothing in its group",
    ]

    expect run_command("check w.json --signs t.csv --columns").stdout.lines() == [
      "flat: refused: W1 would shrink to nothing in its group",
      "tall: ok: 1 sign, 0 damaged, 0 restored",
    ]

    expect run_command("check w.json --columns") == run_command("check w.json")
  })
}

test "check passes an inscription just when layout does, and gives the same reason if not" (
  wall: Wall,
  ending: Ending,
  drawn: DrawnProportions,
  is_in_columns: Bool,
) with scenarios {
  with_tool(() => {
    write_file("w.json", "\{\"wall\": \"{samples.code_of(wall)}{ending.typed}\"}")
    write_file("drawn.csv", samples.csv_of(drawn))
    flag = if is_in_columns { " --columns" } else { "" }
    checked = run_command("check w.json --signs drawn.csv{flag}")
    for options in ["", " --direction right-to-left --format svg"] {
      laid_out = run_command("layout w.json wall --signs drawn.csv{flag}{options}")
      expect checked.exit_code == laid_out.exit_code
      if laid_out.stderr.strip_prefix("tomb: wall: ") is some(reason) {
        expect checked.stdout == "wall: refused: {reason}"
      } else {
        expect checked == run_command("check w.json") and checked.exit_code == 0
      }
    }
  })
}

test "layout --plain gives the usual reasons for a refusal" with scenarios {
  with_tool(() => {
    format = each("", " --format svg")
    for (code, reason) in [
      ("A1-Z9:N1", "no proportions were supplied for Z9"),
      ("<A1-!B1>", "character 4: expected - or : or * or the > that ends the cartouche"),
    ] {
      write_file("w.json", "\{\"wall\": \"{code}\"}")
      expect run_command("layout w.json wall --signs s.csv --plain{format}")
        == CommandResult { exit_code: 1, stderr: "tomb: wall: {reason}\n" }
    }
  })
}

test "an inscription is refused with --plain just as it is without" (
  wall: Wall,
  ending: Ending,
  drawn: DrawnProportions,
  is_in_columns: Bool,
  format: Format,
) with scenarios {
  with_tool(() => {
    write_file("w.json", "\{\"wall\": \"{samples.code_of(wall)}{ending.typed}\"}")
    write_file("drawn.csv", samples.csv_of(drawn))
    flag = if is_in_columns { " --columns" } else { "" }
    command = "layout w.json wall --signs drawn.csv --format {format.name}{flag}"
    (full, plain) = (run_command(command), run_command("{command} --plain"))
    expect plain.exit_code == full.exit_code and plain.stderr == full.stderr
    expect plain.stdout.is_empty() == (full.exit_code != 0)
  })
}

// ## The archive

test "an archive that can't be used exits with 2" with scenarios {
  with_tool(() => {
    expect run_command("check none.json")
      == CommandResult { exit_code: 2, stderr: "tomb: none.json: no such file or folder\n" }
    expect run_command("check twice.json")
      == CommandResult { exit_code: 2, stderr: "tomb: twice.json: the name 'west' is used twice\n" }
  })
}

test "one unprintable name has the whole archive refused" with scenarios {
  with_tool(() => {
    write_file("w.json", `{"wall": "A1", "TT\u00a0100": "A1"}`)
    expect run_command(each("check w.json", "layout w.json wall --signs s.csv")) == CommandResult {
      exit_code: 2,
      stderr: "tomb: w.json: the name 'TT\\xa0100' is empty or can't be printed\n",
    }
  })
}

test "an archive that has a name in two spellings is still read" with scenarios {
  with_tool(() => {
    write_file("w.json", `{"\u1e24r": "A1-!", "H\u0323r": "[#B1*B1#]"}`)
    expect run_command("check w.json --signs s.csv") == CommandResult {
      stdout: """
        \u{1e24}r: ok: 1 sign, 0 damaged, 0 restored
        H\u{323}r: ok: 2 signs, 2 damaged, 0 restored

        """,
    }
  })
}

test "a draft that was left beside the archive is ignored" with scenarios {
  with_tool(() => {
    write_file("w.json", `{"a": "A1"}`)
    write_file("w.json.0123456789abcdef.draft", `{"a": "A1", "b": "B`)
    expect run_command("check w.json")
      == CommandResult { stdout: "a: ok: 1 sign, 0 damaged, 0 restored\n" }
  })
}

// ## The file of proportions

test "a file of proportions that lists no sign is blamed, and not the inscription" with scenarios {
  with_tool(() => {
    file = each("empty.csv", "headless.csv")
    expect run_command("layout tomb.json reed --signs {file}") == CommandResult {
      exit_code: 2,
      stderr: "tomb: {file}: expected the columns sign, width and height, and then a row for each sign\n",
    }
  })
}

test "check prints no report if the proportions can't be used" with scenarios {
  with_tool(() => {
    write_file("w.json", each(`{"good": "A1-[B1]"}`, `{"wrong": "A1:"}`, "\{}"))
    write_file("header.csv", "sign,width,height\n")
    file = each("header.csv", "empty.csv", "flat.csv", "latin.csv", "none.csv")
    stderr = run_command("layout tomb.json sky --signs {file}").stderr
    expect stderr.starts_with("tomb: {file}: ")
    expect run_command("check w.json --signs {file}") == CommandResult { exit_code: 2, stderr }
  })
}

// ## The command line

test "a direction that isn't known is refused, and not taken for the default" with scenarios {
  with_tool(() => {
    outcome = run_command("layout tomb.json sky --signs signs.csv --direction up")
    expect outcome.exit_code == 2 and outcome.stdout == ""
  })
}

test "check doesn't take --plain" with scenarios {
  with_tool(() => {
    write_file("w.json", `{"wall": "A1"}`)
    outcome = run_command("check w.json --plain")
    expect outcome.exit_code == 2 and outcome.stdout == "" and outcome.stderr.contains("--plain")
  })
}
