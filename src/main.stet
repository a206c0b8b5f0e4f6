import cli
import io
import ./history { History }
import ./lines { Mistake, is_plain_text }
import ./poster
import ./season { Round, Season }
import ./season_file { looks_like_season, read_season }
import ./text_report
import ./whole_fixture { has_whole_fixture }

// Safety is only worked out for a season that has all of its games to come.
claim before History.new(season, _, _) { has_whole_fixture(season) }

// Nothing is written to a file without a look for a season there.
claim never uses files except [files.read, save]

// Draws a football league's ladder, round by round, as an SVG poster.
data Options {
  season: cli.FileOrDash,
  out: cli.File?,  // save to FILE, and print nothing
  round: Round?,   // show the season as it stood after round N
  text: Bool,      // write the latest ladder as plain text instead
  run_home: Bool,  // show who's out, how many wins will do, and the games to come
}

Options is cli.Cli { season as "SEASON", out as "-o --out FILE" }

// An option that can't be used, though there may be nothing wrong with the season.
type BadOption { message: Text }

fn last_round(season: Season, wanted: Round?) -> Round {
  claim if succeeds { result == (wanted else season.finished_rounds()) }
  claim succeeds
    == (1
      <= (wanted else season.finished_rounds())
      <= min(season.finished_rounds(), season.round_count()))

  finished = season.finished_rounds()
  round = wanted else max(finished, 1)
  if round > season.round_count() { fail BadOption { message: "there's no round {round}" } }

  if round > finished {
    fail Mistake { line: none, message: "round {finished + 1} has a game with no result yet" }
  }

  round
}

// Otherwise a secretary who has just typed in some scores would wonder where they went.
fn warn_of_unfinished_round(season: Season) {
  open_round = season.finished_rounds() + 1
  if season.games.any(game => game.due_round() == open_round and game.outcome is not none) {
    io.print_error("ladder: round {open_round} is left out, as it has a game with no result yet")
  }
}

// This goes by what's in the file, since a season that's piped in has no path to compare. Only
// plain text can be seen not to be a season.
fn check_contents_are_replaceable(out: cli.File, contents: [u8]) {
  if looks_like_season(contents.utf8_lossy()) {
    fail BadOption { message: "--out would overwrite a season file: {out.text()}" }
  }

  if not is_plain_text(contents) {
    fail BadOption {
      message: "--out would overwrite a file that isn't plain UTF-8 text: {out.text()}",
    }
  }
}

fn check_file_is_replaceable(out: cli.File) {
  if io.stat(out.path())?.kind == :file { check_contents_are_replaceable(out, io.read(out.path())) }
}

// A season can be saved to `out` at any time, so this looks for one as late as it can.
fn save(out: cli.File, output: Str) {
  // An update can't write to a pipe or a device, or to a link such as /dev/stdout.
  if io.stat_no_follow(out.path()) is some(stat) and stat.kind != :file {
    check_file_is_replaceable(out)
    io.save_or_print(out.path(), add => add(output))
    return
  }

  io.update(out.path(), had => {
    if had is some(contents) { check_contents_are_replaceable(out, contents) }
    copy output.bytes
  })
}

fn run(options: Options) {
  // Saving checks again, but this refuses without waiting for the input.
  if options.out is some(out) { check_file_is_replaceable(out) }

  var input = io.reader_or_stdin(options.season.path())
  bytes = input.read_all()
  text = bytes.utf8() else fail Mistake { line: none, message: "save this file as UTF-8 text" }
  season = read_season(text)
  round = last_round(season, options.round)
  if options.round is none { warn_of_unfinished_round(season) }

  history = History(season, round, options.run_home)
  output = if options.text { text_report.as_text(history) } else { poster.as_svg(history) }
  if options.out is some(out) { save(out, output) } else { io.with_stdout(add => add(output)) }
}

fn main() -> u8 {
  options = cli.read<Options>("ladder") catch e { return cli.report(e) }
  run(options) catch e {
    match e {
      Mistake(mistake) => {
        place = if mistake.line is some(number) { "line {number}: " } else { "" }
        io.print_error("ladder: {options.season.text()}: {place}{mistake.message}")
        return 1
      }
      BadOption(option) => {
        io.print_error("ladder: {options.season.text()}: {option.message}")
        return 2
      }
      io.Error(cause) => return io.report(2, "ladder: {cause}")
    }
  }

  0
}
