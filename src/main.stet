// tomb check ARCHIVE [--signs FILE] [--columns]
// tomb layout ARCHIVE NAME --signs FILE [--columns] [--direction DIRECTION] [--format FORMAT]
//   [--plain]
import cli
import io
import system
import ./geometry { Direction, Flow }
import ./layout { Layout }
import ./look { Style }
import ./old_reader { Entry, OldReader }
import ./outline
import ./proportions { Proportions }
import ./reading { Reading }
import ./svg

// Reads a mission's hieroglyph codes.
data Options { command: Command }

type Command =
  // read every inscription, and compare it with the old reader
  | check(archive: cli.File, CheckOptions)
  | layout(archive: cli.File, name: Text, LayoutOptions)  // print one inscription's layout

data CheckOptions {
  signs: cli.File?,  // also refuse what can't be laid out with this CSV file of proportions
  columns: Bool,     // with --signs, try each inscription in columns
}

data LayoutOptions {
  signs: cli.File,                        // a CSV file with the columns sign, width and height
  columns: Bool,                          // make each line a column, read from the top down
  direction: Direction = :left_to_right,  // the way that the lines are read
  format: Format = :text,                 // an outline of the boxes, or a picture
  plain: Bool,                            // for drawing on: no damage, color, shading or key
}

type Format = text | svg

Options is cli.Cli { command as "COMMAND" }
CheckOptions is cli.Cli { signs as "--signs FILE", columns as "--columns" }

LayoutOptions is cli.Cli {
  signs as "--signs FILE",
  columns as "--columns",
  direction as "--direction",
  format as "--format",
  plain as "--plain"
}

table Cause   | exit_code: u8 {
  refused     | 1
  bad_input   | 2
  lost_output | 3
}

data Failure { cause: Cause, message: Text }

fn unusable(file: cli.File, why: Str) -> Failure {
  Failure { cause: :bad_input, message: "{file.text()}: {why}" }
}

fn read_file(file: cli.File) -> List<u8> {
  io.read(file.path()) catch e { fail Failure { cause: :bad_input, message: e.unquoted() } }
}

fn load_archive(file: cli.File) -> List<Entry> {
  contents = read_file(file)
  OldReader.entries(contents) catch e { fail unusable(file, e.message) }
}

fn load_proportions(file: cli.File) -> Proportions {
  text = read_file(file).into_text() else fail unusable(file, "it isn't UTF-8")
  proportions.parse(text) catch e { fail unusable(file, "{e}") }
}

fn print(output: Str) {
  claim if succeeds { io.printed() == output.bytes }

  io.write_stdout(output) catch e {
    fail Failure { cause: :lost_output, message: "the output is incomplete: {e}" }
  }
}

fn flow_of(is_in_columns: Bool) -> Flow {
  claim (result == :columns) == is_in_columns

  if is_in_columns { :columns } else { :lines }
}

fn style_of(is_plain: Bool) -> Style {
  claim (result == :plain) == is_plain

  if is_plain { :plain } else { :full }
}

fn summary(inscription: Reading) -> Text {
  signs = inscription.root.signs()
  damaged = signs.count(sign => sign.condition == :damaged).with_commas()
  restored = signs.count(sign => sign.condition == :restored).with_commas()
  var counts = "{signs.size.with_noun("sign", "signs")}, {damaged} damaged, {restored} restored"
  gaps = inscription.root.count(part => part is :leaf(:gap(_)))
  if gaps > 0 { counts.add(", {gaps.with_noun("gap", "gaps")}") }
  cartouches = inscription.root.count(part => part is :group(:cartouche, _))
  if cartouches > 0 {
    counts.add(", {cartouches.with_noun("cartouche", "cartouches")}")
  }

  counts
}

// Reads a code, and lays it out too if there are proportions.
fn examine(code: Str, supplied: Proportions?, flow: Flow) -> Reading {
  // Whichever direction `layout` is given, this passes just what that would lay out.
  claim every direction: Direction {
    succeeds
      == any Reading.of(asked) returned inscription {
        asked == code
          and if supplied is some(given) { Layout.of(inscription, given, direction, flow) succeeds }
      }
  }

  inscription = Reading.of(code)
  if supplied is some(given) { _ = Layout.of(inscription, given, :left_to_right, flow) }
  inscription
}

fn check(archive: cli.File, options: CheckOptions) {
  // An archive passes only if each of its inscriptions was read, and the old reader agreed.
  claim if succeeds {
    any load_archive(loaded) returned stored {
      loaded == archive and every entry in stored { Reading.of(entry.code) returned _ }
    }
  }

  // With --signs, each was also examined with the proportions in that file, and in columns if
  // asked.
  claim if succeeds and options.signs is some(file) {
    any load_archive(loaded) returned stored {
      loaded == archive and any load_proportions(named) returned given {
        named == file and every entry in stored {
          examine(entry.code, some(given), flow_of(options.columns)) returned _
        }
      }
    }
  }

  claim if options.signs is none { load_proportions never called }

  entries = load_archive(archive)
  supplied = options.signs.map(file => load_proportions(file))
  flow = flow_of(options.columns)
  var report = "", refused = 0
  for at, entry in entries {
    invariant if refused == 0 {
      every earlier in entries[..at] {
        Reading.of(earlier.code) returned _ and examine(earlier.code, supplied, flow) returned _
      }
    }

    verdict = "ok: {summary(examine(entry.code, supplied, flow))}" catch e {
      refused += 1
      "refused: {e}"
    }

    report.add("{entry.name}: {verdict}\n")
  }

  print(report)
  if refused > 0 {
    total = entries.size.with_noun("inscription", "inscriptions")
    fail Failure { cause: :refused, message: "refused {refused.with_commas()} of {total}" }
  }
}

fn lay_out(archive: cli.File, name: Str, options: LayoutOptions) {
  // All that's printed is the layout of the inscription that was named, with the proportions and in
  // the direction, the flow, the format and the style that were asked for.
  claim never uses Stdout except [print]
  claim print.calls.size <= 1 and if succeeds { print returned _ }
  claim before print(output) {
    any Layout.of(inscription, used, direction, flow) returned shown {
      direction == options.direction
        and (flow == :columns) == options.columns
        and load_proportions(options.signs) returned used
        and output
          == if options.format is :svg {
            svg.draw(name, shown, style_of(options.plain))
          } else {
            outline.write(shown, style_of(options.plain))
          }
        and any Reading.of(code) returned checked {
          checked.root == inscription.root and any load_archive(loaded) returned stored {
            loaded == archive and stored.has(Entry { name, code })
          }
        }
    }
  }

  entries = load_archive(archive)
  entry = entries.first_where(each => each.name == name)
    else fail unusable(archive, "there's no inscription named {name}")
  supplied = load_proportions(options.signs)
  flow = flow_of(options.columns)
  laid_out = Layout.of(Reading.of(entry.code), supplied, options.direction, flow) catch e {
    fail Failure { cause: :refused, message: "{name}: {e}" }
  }

  style = style_of(options.plain)
  print(match options.format {
    :text => outline.write(laid_out, style)
    :svg => svg.draw(name, laid_out, style)
  })
}

fn run(command: Command) {
  match command {
    :check(archive, options) => check(archive, options)
    :layout(archive, name, options) => lay_out(archive, name, options)
  }
}

fn main() -> u8 {
  options = cli.read<Options>("tomb") catch e { return cli.report(e) }
  run(options.command) catch failure {
    return io.report(failure.cause.exit_code, "tomb: {system.unquoted_line(failure.message)}")
  }

  0
}
