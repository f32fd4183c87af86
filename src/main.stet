// rhyme-tune VERSE
import cli
import io
import system
import ./fitting
import ./meter { Meter, Tempo }
import ./outputs { Outputs, stem }
import ./performance { Performance }
import ./scale { Key }
import ./song
import ./sound
import ./svg_sheet { Sheet }
import ./text_sheet
import ./verse
import ./wav { SampleCount }

// Sets a verse to a tune, and prints each syllable with its note. For a verse in NAME.txt, it saves
// the sound as NAME.wav, and the sheet music as NAME.svg. A sheet of more than 8 staves is also
// saved in pages for printing, from NAME-page-1.svg on.
//
// In the verse, split words with hyphens, put a star before each stressed syllable, and end lines
// that rhyme with the same label:
//
//     *Time to *put the *toys a-*way, [A]
//     We'll *play with *them an-*oth-er *day. [A]
//
// For a chorus, put its lines right under a line with only "Chorus:". To sing it again, write just
// "Chorus:", with a blank line after it:
//
//     Chorus:
//     *Ti-dy *up, *ti-dy *up!
//
//     *Books in the *bas-ket, *dolls in *bed.
//
//     Chorus:
data Options {
  verse: cli.File,
  out: cli.File?,        // where to save, if not in the current folder
  tune_number: Int = 1,  // try another number for another melody
  chorus_number: Int?,   // the same, for just the chorus (100 by default)
  key: Key = :d,         // C, D, Eb, E, F or G major, from lowest to highest
  meter: Meter?,         // 4/4, 3/4 or 6/8, in place of the one that suits the verse
  tempo: Tempo?,         // beats a minute
}

Options is cli.Cli {
  verse as "VERSE",
  out as "-o --out FOLDER",
  tune_number as "--tune N",
  chorus_number as "--chorus-tune N",
  key as "--key KEY",
  meter as "--meter METER"
}

const default_chorus_number = 100

// The verse's file is never overwritten: only `save` changes files, and it knows which was read.
claim never uses files except [files.read, save]
claim before save(_, source, _, _) { last io.read_text(source) returned _ }

// The ways that a run can fail. Each holds what to tell the user.
type Failure =
  | bad_verse(List<Text>)
  | wrong_option(Text)
  | read_failed(Text)
  | would_overwrite(Text)
  | write_failed(Text)

fn perform(text: Str, options: Options) -> Performance {
  claim if succeeds { result.song.repeats_chorus_exactly() }

  // In the key that was asked for, every note is from middle C up to the D a ninth above.
  claim if succeeds {
    result.key == options.key and every notes in result.song.phrases {
      every note in notes {
        note.degree <= result.key.ceiling and 60 <= result.key.pitch(note.degree) <= 74
      }
    }
  }

  // The words, the meter and the rhythm don't depend on the key.
  claim if succeeds {
    result.song.verse == verse.read(text)
      and result.song.has_rhythm(fitting.best_rhythm(result.song.verse.lines, options.meter))
  }

  words = verse.read(text) catch problem {
    fail Failure.bad_verse([
      match problem {
        :empty => "the verse has no lines to sing"
        :mistake(number, mistake) => "line {number}: {mistake.message}"
      },
    ])
  }

  if options.chorus_number is not none and not words.has_chorus() {
    fail Failure.wrong_option(
      "--chorus-tune needs a chorus. Mark one with a line that has only Chorus:"
    )
  }

  chorus_number = options.chorus_number else default_chorus_number
  ceiling = options.key.ceiling
  composed = song.compose(
    words, options.meter, options.tune_number, chorus_number, ceiling,
  ) catch unfit {
    fail Failure.bad_verse(unfit.explanations())
  }

  Performance {
    song: composed,
    key: options.key,
    tempo: options.tempo else composed.meter.easy_tempo(),
  }
}

// Checks all that can refuse the song before it tells of anything or changes the disk.
fn save(piece: Performance, source: Path, folder: Path, name: Str) -> Outputs {
  claim never uses files except [files.read, io.make_folders, io.save, io.save_with]
  claim before io.save(path, _) { io.is_same_file(source, path) returned false }
  claim before io.save_with(path, _, _) { io.is_same_file(source, path) returned false }

  sample_count = count_samples(piece)
  sheet = Sheet(piece)
  pages = sheet.render_pages()
  saved = Outputs(folder, name, pages.size)
  refuse_to_overwrite(source, saved.paths())

  // This comes first, since a run that fails partway may still leave the song's sound.
  tell(piece.song.new_rhymes().map(new => new.notice()))

  io.make_folders(folder)
  save_sound(saved.sound, piece, sample_count)
  io.save(saved.sheet, sheet.render())
  for index, page in pages { io.save(saved.pages[index], page) }
  saved
}

fn count_samples(piece: Performance) -> SampleCount {
  sound.sample_count(piece)
    else fail Failure.bad_verse(["the song is longer than the 27 hours that a WAV file can hold"])
}

fn refuse_to_overwrite(source: Path, paths: [Path]) {
  claim if succeeds {
    every path in paths { io.is_same_file(source, path) returned false }
  }

  for path in paths {
    if io.is_same_file(source, path) {
      fail Failure.would_overwrite(
        "saving {path.display()} would overwrite the verse. Choose another folder with --out"
      )
    }
  }
}

fn save_sound(path: Path, piece: Performance, sample_count: SampleCount) {
  io.save_with(path, add => {
    add(wav.header(sample_count))
    sound.play(piece, samples => add(wav.encode(samples)))
  })
}

// The song has been saved by now, so a folder that can't be listed is only a notice too.
fn old_page_notices(saved: Outputs) -> List<Text> {
  listed = io.list_names(saved.folder) catch e { return ["couldn't look for old pages: {e}"] }
  saved.old_pages(listed).map(path => "{path} is not part of this song")
}

fn run(options: Options) {
  text = io.read_text(options.verse.path()) catch e { fail Failure.read_failed("{e}") }
  piece = perform(text, options)
  folder: Path = if options.out is some(named) { named.path() } else { "." }
  saved = save(piece, options.verse.path(), folder, stem(options.verse.text())) catch io.Error(e) {
    fail Failure.write_failed("{e}")
  }

  io.print_error(saved.saved_message())
  tell(old_page_notices(saved))

  sheet = text_sheet.render(piece)
  io.with_stdout(print => print(sheet)) catch e {
    fail Failure.write_failed("the printed sheet is incomplete: {e}")
  }
}

// Prints each message on a line of standard error.
fn tell(messages: [Text]) {
  for message in messages { Log.line("rhyme-tune: {system.unquoted_line(message)}") }
}

fn report(exit_code: u8, messages: [Text]) -> u8 {
  tell(messages)
  exit_code
}

fn main() -> u8 {
  options = cli.read<Options>("rhyme-tune") catch e { return cli.report(e) }
  run(options) catch failure {
    return match failure {
      :bad_verse(messages) => report(1, messages)
      :wrong_option(message) | :read_failed(message) | :would_overwrite(message) =>
        report(2, [message])
      :write_failed(message) => report(3, [message])
    }
  }

  0
}
