// tomb check ARCHIVE
import cli
import io
import system
import ./old_reader { Entry, OldReader }
import ./reading { Reading }

// Reads a mission's hieroglyph codes.
data Options { command: Command }

type Command =
  | check(archive: cli.File)  // read every inscription, and compare it with the old reader

Options is cli.Cli { command as "COMMAND" }

table Cause   | exit_code: u8 {
  refused     | 1
  bad_input   | 2
  lost_output | 3
}

data Failure { cause: Cause, message: Text }

fn load_archive(file: cli.File) -> List<Entry> {
  contents = io.read(file.path()) catch e {
    fail Failure { cause: :bad_input, message: e.unquoted() }
  }

  OldReader.entries(contents) catch e {
    fail Failure { cause: :bad_input, message: "{file.text()}: {e.message}" }
  }
}

fn print(output: Str) {
  io.write_stdout(output) catch e {
    fail Failure { cause: :lost_output, message: "the output is incomplete: {e}" }
  }
}

fn summary(inscription: Reading) -> Text {
  signs = inscription.root.signs()
  damaged = signs.count(sign => sign.condition == :damaged)
  restored = signs.count(sign => sign.condition == :restored)
  "{signs.size.with_noun("sign", "signs")}, {damaged} damaged, {restored} restored"
}

fn check(archive: cli.File) {
  entries = load_archive(archive)
  var report = "", refused = 0
  for entry in entries {
    verdict = "ok: {summary(Reading.of(entry.code))}" catch e {
      refused += 1
      "refused: {e}"
    }

    report.add("{entry.name}: {verdict}\n")
  }

  print(report)
  if refused > 0 {
    total = entries.size.with_noun("inscription", "inscriptions")
    fail Failure { cause: :refused, message: "refused {refused} of {total}" }
  }
}

fn run(command: Command) {
  match command {
    :check(archive) => check(archive)
  }
}

fn main() -> u8 {
  options = cli.read<Options>("tomb") catch e { return cli.report(e) }
  run(options.command) catch failure {
    return io.report(failure.cause.exit_code, "tomb: {system.unquoted_line(failure.message)}")
  }

  0
}
