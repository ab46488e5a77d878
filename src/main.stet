// The `mosaic` command.
import cli
import io
import random
import system
import terminal
import unix { Terminal }
import ./alphabet
import ./field { order }
import ./forgery { is_forgery }
import ./header { Flaw, Header }
import ./inscription
import ./options { Command }
import ./plane { Point }
import ./queries { Original, is_query }
import ./reed_muller
import ./refusal { Refusal, too_few_letters }
import ./report
import ./restoring { Plan, Restoration }
import ./storage/loading
import ./storage/places
import ./storage/saving
import ./storage/turns
import ./vandal
import ./voting
import ./wholeness { is_polynomial }

const exit_declined = 1
const exit_not_whole = 1
const exit_error = 2

fn main() -> u8 {
  // A file is only ever written in these two places.
  claim never uses files except [files.read, saving.create, saving.change_tiles]

  // It runs the command that was parsed, and exits with that command's code.
  claim run called or cli.read<Command> failed _
  claim before run(command) {
    last cli.read<Command> returned parsed and identical(parsed, command)
  }

  claim every run returned code { result == code }
  claim if run failed _ { result == 2 }

  command = cli.read<Command>("mosaic") catch e { return cli.report(e) }
  run(command) catch e {
    message = match e {
      Refusal(refusal) => refusal.message
      Flaw(flaw) => "the file {flaw.message}"
      saving.WontReplace(refusal) =>
        "{refusal.subject} won't replace the file, which isn't a mosaic of the exact size with an "
          + "undamaged header: you can remove it or choose another name"
      turns.OverSystemLimit(_) =>
        "the mosaic can't be saved within this system's limit on the size of a file"
      turns.MaybeSaved(failure) =>
        "{failure.cause}. The mosaic may have been saved, and should be checked before trying again"
      io.Error(error) => "{error}"
    }

    io.report(exit_error, "mosaic: {system.unquoted_line(message)}")
  }
}

fn run(command: Command) -> u8 {
  // Looking at a mosaic changes no file, and nor does a dry run.
  claim if command is :show(_) | :ask(_, _, _) | :read(_, _)
      or (command is :restore(_, settings) and settings.dry_run) {
    saving.create never called and saving.change_tiles never called
  }

  // A change starts from FILE, and if there's a NAME, that's the only path that it's saved to.
  claim saving.create.calls.size <= if command is :build(_, _, _) { 1 } else { 0 }
  claim saving.change_tiles.calls.size <= 1
  claim before saving.change_tiles(from, to, _) {
    match command {
      :scratch(file, settings) => from == file.path() and to == settings.output?.path()
      :splash(file, settings) => from == file.path() and to == settings.output?.path()
      :repaint(file, settings) => from == file.path() and to == settings.output?.path()
      :forge(file, _, settings) => from == file.path() and to == settings.output?.path()
      :restore(file, settings) => from == file.path() and to == settings.output?.path()
      else => false
    }
  }

  claim if succeeds and command is :ask(_, _, _) | :read(_, _) | :restore(_, _) { has_cautioned() }

  // A forgery is of the text that was decoded.
  claim before forge(_, letters, _) {
    last inscription.decode returned decoded and letters == decoded
  }

  // A warning comes once at most, and after the report.
  claim before warn_of_colour() { has_cautioned() and not warn_of_colour called }

  // What's proved of these four holds of the commands, down to their exit codes.
  claim if succeeds {
    match command {
      :build(file, text, settings) => any build(path, given, with_settings) returned _ {
        path == file.path() and given == text and with_settings == settings
      }
      :ask(file, position, settings) => any ask(path, asked, with_settings) returned code {
        path == file.path() and asked == position and with_settings == settings and code == result
      }
      :read(file, settings) => any read_all(path, with_settings) returned code {
        path == file.path() and with_settings == settings and code == result
      }
      :restore(file, settings) => any restore(path, with_settings) returned code {
        path == file.path() and with_settings == settings and code == result
      }
      else => true
    }
  }

  match command {
    :build(file, text, settings) => build(checked_path(file), text, settings)
    :show(file) => show(checked_path(file))
    :scratch(file, settings) => scratch(checked_path(file), settings)
    :splash(file, settings) => splash(checked_path(file), settings)
    :repaint(file, settings) => repaint(checked_path(file), settings)
    :forge(file, text, settings) => {
      letters = inscription.from_argument(text)  // Only this is refused before FILE.
      forge(checked_path(file), letters, settings)
    }
    :ask(file, position, settings) => return ask(checked_path(file), position, settings)
    :read(file, settings) => return read_all(checked_path(file), settings)
    :restore(file, settings) => return restore(checked_path(file), settings)
  }

  0
}

// Refuses a folder or a pipe as FILE, before a command opens it, or waits for input or for a turn.
fn checked_path(file: cli.File) -> Path {
  claim if succeeds { result == file.path() }

  places.check_kind(file.path())
  file.path()
}

fn build(path: Path, text: Text?, settings: options.Build) {
  claim before saving.create(to, written, tiles) {
    to == path and any inscription.decode returned letters { written.hides(tiles, letters) }
  }

  claim if succeeds { saving.create returned _ }

  letters = if text is some(given) {
    inscription.from_argument(given)
  } else {
    inscription.from_input()
  }

  degree = inscription.choose_degree(letters.size, settings.degree)
  symbols = alphabet.covering(letters)
    else fail Refusal { message: "the text has more than {order} different letters" }
  values = symbols.spell(letters) else panic("the alphabet was made for these letters")

  new_header = Header { degree, letter_count: letters.size, alphabet: symbols }
  saving.create(path, new_header, reed_muller.encode(values, degree))
  Console.print(report.building(new_header))
}

fn show(path: Path) {
  claim never uses files except [files.read]

  mosaic = loading.open(path)
  tiles = mosaic.all_tiles()
  Console.print(report.showing(mosaic.header, tiles, choose_screen()))
}

fn choose_screen() -> report.Screen {
  if terminal.palette(:output) is not :ansi256 | :true_color { return :plain }
  if Terminal.size(:output) is :ok(columns, _) and columns >= order { :wide } else { :narrow }
}

fn scratch(path: Path, settings: options.Scratch) {
  vandalise(path, settings.output?.path(), settings.seed, (_, edit tiles, edit rng) => {
    for _ in 0..settings.count { vandal.scratch(edit tiles, edit rng) }
  })
}

fn splash(path: Path, settings: options.Splash) {
  vandalise(path, settings.output?.path(), settings.seed, (found, edit tiles, edit rng) => {
    for i in 0..settings.count {
      centre = if i == 0 and settings.letter is some(position) {
        locate(found, position)
      } else {
        vandal.random_point(edit rng)
      }

      vandal.splash(edit tiles, edit rng, centre, settings.radius)
    }
  })
}

fn repaint(path: Path, settings: options.Repaint) {
  vandalise(path, settings.output?.path(), settings.seed, (_, edit tiles, edit rng) => {
    vandal.repaint(edit tiles, edit rng, settings.percent)
  })
}

fn forge(path: Path, letters: [Char], settings: options.Forge) {
  // The tiles that it swaps in are from a forgery of the text, made for the file's own header.
  claim before vandal.forge(_, _, _, forged) {
    last loading.source_header returned found and is_forgery(forged, found, letters)
  }

  vandalise(path, settings.output?.path(), settings.seed, (found, edit tiles, edit rng) => {
    vandal.forge(edit tiles, edit rng, settings.percent, forgery.encode(found, letters))
  })
}

// Saves one act of vandalism, and shows which tiles it changed.
fn vandalise<E>(
  path: Path,
  output: Path?,
  requested_seed: Int?,
  act: readonly fn(Header, edit [u8], edit random.Rng) fails E,
) {
  claim before Console.print(_) { saving.change_tiles returned _ }

  seed = choose_seed(requested_seed)
  changed = saving.change_tiles(path, output, (found, edit tiles) => {
    before = copy tiles
    var rng = random.new(seed)
    act(found, edit tiles, edit rng)
    plane.differences(before, tiles)
  })

  Console.print(report.vandalism(changed, seed))
}

fn ask(path: Path, position: options.Position, settings: options.Ask) -> u8 {
  // It reads the header, and then only the tiles that one survey asks for.
  claim voting.survey.calls.size <= 1
  claim never uses files except [loading.open, queries.query_file]
  claim if succeeds { has_cautioned() }

  // Whatever the lines hold, it gives an answer only if they have a majority.
  claim if succeeds {
    any queries.query_file returned inspections {
      if voting.answer(inspections) is none {
        result == 1 and has_concluded(report.no_answer_sentence(settings.lines))
      } else {
        result == 0
      }
    }
  }

  claim if succeeds {
    any queries.query_file(_, surveyed, _, _) returned inspections {
      (warn_of_colour called) == voting.is_won_by_colour(inspections, surveyed.header.degree)
    }
  }

  // If the mosaic is untouched, or most lines are within their limit, it prints the right letter.
  claim every original: Original {
    if is_file_from(path, original) and position <= original.text.size {
      fails io.Error
        or (succeeds and any queries.query_file returned inspections {
          is_query(inspections, original.header, original.tiles_now(), position - 1, settings.lines)
            and if original.is_untouched() or original.is_mostly_intact(inspections) {
              result == 0 and any votes: Size {
                has_concluded(
                  report.answer_sentence(original.text[position - 1], votes, settings.lines)
                )
              }
            }
        })
    }
  }

  mosaic = loading.open(path)
  point = locate(mosaic.header, position)
  seed = choose_seed(settings.seed)
  var rng = random.new(seed)
  inspections = queries.query_file(edit rng, mosaic, point, settings.lines)
  prove every original: Original {
    if is_file_from(path, original) {
      original.header == mosaic.header
        and is_query(
          inspections,
          original.header,
          original.tiles_now(),
          position - 1,
          settings.lines,
        )
    }
  }

  prove every original: Original {
    if is_file_from(path, original)
        and (original.is_untouched() or original.is_mostly_intact(inspections)) {
      original.is_letter(position - 1, voting.answer(inspections))
    }
  } by {
    queries.query_is_right(original, inspections, position - 1, settings.lines)
  }

  Console.print(report.query_heading(mosaic.header, position, point, seed))
  Console.print(report.query(mosaic.header, inspections, settings.detail))
  if voting.is_won_by_colour(inspections, mosaic.header.degree) { warn_of_colour() }
  if voting.answer(inspections) is none { exit_declined } else { 0 }
}

// Whether the file is one that was built from this original, and has stayed as it is while read.
spec fn is_file_from(path: Path, original: Original) -> Bool {
  original.is_consistent() and io.holds(path.display(), original.file)
}

// Whether the last thing printed is a query's report with this verdict.
spec fn has_concluded(sentence: Str) -> Bool {
  last Console.print(printed) returned _ and report.concludes(printed, sentence)
}

spec fn has_cautioned() -> Bool {
  last Console.print(printed) returned _ and printed.ends_with(report.caution)
}

// Makes a query for each letter. Between them they inspect most tiles, so those are loaded at once.
fn read_all(path: Path, settings: options.Read) -> u8 {
  claim never uses files except [files.read]
  claim if succeeds { has_cautioned() }

  claim if succeeds {
    any loading.open returned opened {
      (warn_of_colour called) == queries.has_colour_won(opened.header.degree)
    }
  }

  // It prints the outcome of one query for each letter, and that's the right letter wherever the
  // mosaic is untouched, or most of the query's lines are within their limit.
  claim every original: Original {
    if is_file_from(path, original) {
      fails io.Error
        or (succeeds and any queries.query_all returned reading {
          answers = reading.answers
          answers.size == original.text.size
            and (every index, answer in answers {
              original.is_recovered(index, answer, settings.lines)
            })
            and result == (if answers.any(answer => answer is none) { 1 } else { 0 })
            and last Console.print(printed) returned _
            and report.spells_out(printed, original.header, answers)
        })
    }
  }

  mosaic = loading.open(path)
  tiles = mosaic.all_tiles()
  seed = choose_seed(settings.seed)
  var rng = random.new(seed)
  reading = queries.query_all(edit rng, mosaic.header, tiles, settings.lines)

  Console.print(report.inscription(mosaic.header, reading.answers, seed))
  if reading.is_won_by_colour { warn_of_colour() }
  if reading.answers.any(answer => answer is none) { exit_declined } else { 0 }
}

fn restore(path: Path, settings: options.Restore) -> u8 {
  // It saves at most once, and has no report if that fails.
  claim never uses files except [files.read, saving.change_tiles]
  claim saving.change_tiles.calls.size <= if settings.dry_run { 0 } else { 1 }
  claim if fails { Console.print never called }
  claim if succeeds { has_cautioned() }

  // A dry run works on the file's tiles.
  claim before Plan.restore(_, tiles) {
    if settings.dry_run {
      last loading.load(from) returned loaded and from == path and tiles == loaded.1
    }
  }

  // Dry or not, it reports the same plan's work, and calls the result whole exactly when it is.
  claim if succeeds {
    last choose_seed returned seed
      and last loading.source_header returned found
      and last Plan.restore(plan, _) returned done
      and plan
        == Plan { degree: found.degree, lines: settings.lines, pass_limit: settings.passes, seed }
      and last Console.print(printed) returned _
      and printed == report.restoration(found, done, seed, settings.detail, settings.dry_run)
      and report.judges(printed, found, done.tiles, is_polynomial(done.tiles, found.degree))
      and result == if is_polynomial(done.tiles, found.degree) { 0 } else { 1 }
  }

  claim if succeeds {
    last Plan.restore(plan, _) returned done
      and (warn_of_colour called)
        == (plan.degree > 0
          and is_polynomial(done.tiles, plan.degree)
          and every tile in done.tiles { tile == done.tiles[0] })
  }

  seed = choose_seed(settings.seed)

  // Dry or not, it begins by loading FILE, so both refuse what isn't a mosaic in the same words.
  (first_header, first_tiles) = loading.load(path)
  (found, done) = if settings.dry_run {
    (first_header, plan_for(first_header, settings, seed).restore(first_tiles))
  } else {
    restore_and_save(path, settings, seed)
  }

  Console.print(report.restoration(found, done, seed, settings.detail, settings.dry_run))
  if done.is_won_by_colour(found.degree) { warn_of_colour() }
  if done.is_whole { 0 } else { exit_not_whole }
}

// The tiles are read again, and all of the passes are made, in one turn at the file that's saved.
// So no vandal's work is lost.
fn restore_and_save(path: Path, settings: options.Restore, seed: Int) -> (Header, Restoration) {
  saving.change_tiles(path, settings.output?.path(), (found, edit tiles) => {
    // The tiles that are handed over to be saved are the ones that are reported.
    claim tiles == result.1.tiles

    done = plan_for(found, settings, seed).restore(tiles)
    tiles.copy_from(done.tiles)
    (found, done)
  })
}

fn plan_for(found: Header, settings: options.Restore, seed: Int) -> Plan {
  Plan { degree: found.degree, lines: settings.lines, pass_limit: settings.passes, seed }
}

fn warn_of_colour() { io.print_error(report.colour_warning) }

fn locate(header: Header, position: options.Position) -> Point {
  if position > header.letter_count { fail too_few_letters(header) }
  reed_muller.letter_point(header.degree, position - 1)
}

// A fresh seed is short enough to type again.
fn choose_seed(requested: Int?) -> Int { requested else Random.below(1_000_000_000) }
