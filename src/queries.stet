// Gives the vote in voting.stet its tiles, and ties its answer to the text that was hidden.
//
// `query_file` reads tiles from disk for `ask`, and `query_all` asks for each letter for `read`.
// `query_point` is for any tile of a loaded mosaic, letter or not, so `restore` uses it too.
import io
import random
import ./field { Element }
import ./header { Header, file_size }
import ./plane { Point, tile_count }
import ./polynomial { item }
import ./reed_muller { Degree, letter_point }
import ./reed_solomon { word_size }
import ./storage/loading { Reader }
import ./voting { Inspection, LineCount, is_survey, is_taken_from }

// A file's contents, with what the restorer can't see: the text and the clean tiles that it was
// built from. Only claims use this.
pub data Original { header: Header, text: List<Char>, clean: List<u8>, file: List<u8> }

// The file has the header that it was built with. Anything may have been done to its tiles.
pub spec fn Original.is_consistent(self) -> Bool {
  @header.hides(@clean, @text) and @file.size == file_size and @header.is_start_of(@file)
}

pub spec fn Original.tiles_now(self) -> [u8] { @file[min(header.size, @file.size)..] }
pub spec fn Original.is_untouched(self) -> Bool { @tiles_now() == @clean }

pub spec fn Original.is_mostly_intact(self, inspections: [Inspection]) -> Bool {
  voting.is_mostly_intact(inspections, @header.degree, @clean, @tiles_now())
}

// Whether an answer stands for the text's letter at this index.
pub spec fn Original.is_letter(self, index: Int, answer: Element?) -> Bool {
  0 <= index < @text.size
    and answer is some(value)
    and @header.alphabet.letters[value] == @text[index]
}

// Whether these are so many different lines through a letter's point, with these tiles on them.
pub spec fn is_query(
  inspections: [Inspection],
  found: Header,
  tiles: [u8],
  index: Int,
  count: Int,
) -> Bool {
  0 <= index < found.letter_count
    and inspections.size == count
    and is_survey(inspections, letter_point(found.degree, index), found.degree)
    and inspections.all(each => is_taken_from(each, tiles))
}

pub proof fn query_is_right(
  original: Original,
  inspections: [Inspection],
  index: Int,
  count: LineCount,
) {
  require original.is_consistent()
  require is_query(inspections, original.header, original.tiles_now(), index, count)
  require original.is_untouched() or original.is_mostly_intact(inspections)

  claim original.is_letter(index, voting.answer(inspections))

  degree = original.header.degree

  // An untouched mosaic is just the case of no damage.
  voting.untouched_is_intact(inspections, degree, original.clean)
  voting.is_right(
    inspections,
    letter_point(degree, index),
    degree,
    original.clean,
    original.tiles_now(),
  )
}

// Surveys a point, and reads each tile from the file as it's needed.
pub fn query_file(
  edit rng: random.Rng,
  mosaic: Reader,
  point: Point,
  count: LineCount,
) -> List<Inspection> {
  claim never panics
  claim if succeeds {
    result.size == count and is_survey(result, point, mosaic.header.degree)
  }

  // It fetches one tile for each that the survey looks at, and reads nothing else.
  claim never uses files except [Reader.tile]
  claim if succeeds { Reader.tile.calls.size == voting.look.calls.size }
  claim if succeeds { voting.look.calls.size == word_size * count }

  // These two carry what the file holds through the closure, for the last claim.
  claim every tiles: List<u8> {
    if every Reader.tile(_, at) returned tile { tile == item(tiles, at.index()) } {
      voting.has_read(tiles)
    }
  }

  claim every contents: List<u8> {
    if io.holds(mosaic.name(), contents) and contents.size == file_size {
      every Reader.tile(_, at) returned tile { tile == item(contents[header.size..], at.index()) }
    }
  }

  claim every contents: List<u8> {
    if io.holds(mosaic.name(), contents) and contents.size == file_size {
      fails io.Error or succeeds
    }
  }

  claim every contents: List<u8> {
    if succeeds and io.holds(mosaic.name(), contents) and contents.size == file_size {
      result.all(each => is_taken_from(each, contents[header.size..]))
    }
  }

  voting.survey(edit rng, point, mosaic.header.degree, count, at => mosaic.tile(at))
}

// The answer for each letter, and whether one colour won the vote for any of them.
pub data Reading { answers: List<Element?>, is_won_by_colour: Bool }

// Makes a query for each letter in turn, on tiles that are already loaded.
pub fn query_all(edit rng: random.Rng, found: Header, tiles: [u8], count: LineCount) -> Reading {
  require tiles.size == tile_count

  claim never panics
  claim terminates
  claim result.answers.size == found.letter_count and query_loaded.calls.size == found.letter_count
  claim every original: Original {
    if original.is_source_of(found, tiles) {
      every index, answer in result.answers { original.is_recovered(index, answer, count) }
    }
  }

  claim result.is_won_by_colour == has_colour_won(found.degree)

  var answers = List<Element?>(), is_won_by_colour = false
  for index in 0..found.letter_count {
    // Each answer so far came from a query of its own.
    invariant answers.size == index and query_loaded.calls.size == index

    // Later queries take nothing away from what's known of the earlier ones.
    invariant every original: Original {
      if original.is_source_of(found, tiles) {
        every earlier, answer in answers { original.is_recovered(earlier, answer, count) }
      }
    }

    inspections = query_loaded(edit rng, found, tiles, index, count)
    prove every original: Original {
      if original.is_source_of(found, tiles)
          and (original.is_untouched() or original.is_mostly_intact(inspections)) {
        original.is_letter(index, voting.answer(inspections))
      }
    } by {
      query_is_right(original, inspections, index, count)
    }

    answers.push(voting.answer(inspections))
    if voting.is_won_by_colour(inspections, found.degree) { is_won_by_colour = true }
  }

  Reading { answers, is_won_by_colour }
}

// Whether one colour has won the vote for any letter so far.
pub spec fn has_colour_won(degree: Degree) -> Bool {
  any query_loaded returned inspections { voting.is_won_by_colour(inspections, degree) }
}

// Whether this is the original of a header and tiles that have been loaded.
pub spec fn Original.is_source_of(self, found: Header, tiles: [u8]) -> Bool {
  @is_consistent() and @header == found and @tiles_now() == tiles
}

// Whether an answer is the vote of a query that was made for this letter, and is the right letter
// if the mosaic is untouched, or most of that query's lines are within their limit.
pub spec fn Original.is_recovered(self, index: Int, answer: Element?, count: Int) -> Bool {
  any query_loaded(index: asked) returned inspections {
    asked == index
      and is_query(inspections, @header, @tiles_now(), index, count)
      and answer == voting.answer(inspections)
      and if @is_untouched() or @is_mostly_intact(inspections) { @is_letter(index, answer) }
  }
}

fn query_loaded(
  edit rng: random.Rng,
  found: Header,
  tiles: [u8],
  index: Size,
  count: LineCount,
) -> List<Inspection> {
  require index < found.letter_count

  claim voting.has_read(tiles) and is_query(result, found, tiles, index, count)

  query_point(edit rng, tiles, letter_point(found.degree, index), found.degree, count)
}

// Surveys any point of tiles that are already loaded.
pub fn query_point(
  edit rng: random.Rng,
  tiles: [u8],
  point: Point,
  degree: Degree,
  count: LineCount,
) -> List<Inspection> {
  claim voting.has_read(tiles)
  claim result.size == count and is_survey(result, point, degree)
  claim result.all(each => is_taken_from(each, tiles))

  inspections = voting.survey(edit rng, point, degree, count, at => tile_at(tiles, at))
  prove every tile_at(_, at) returned tile { tile == item(tiles, at.index()) }

  inspections
}

// This has a name so that claims can say what it returned.
fn tile_at(tiles: [u8], point: Point) -> u8 { tiles[point.index()] }
