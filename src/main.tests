// These tests run the real main on a simulated machine.
import server/scenarios { CommandResult, read_file, read_file_bytes, run_command, write_file }
import ./examples { Example }
import ./samples

fn with_verse(text: Str, scene: fn()) {
  scenarios.run(main, autostart: false, files: [("verse.txt", text)], scene)
}

fn command_for(example: Example) -> Text { copy "verse.txt {example.options}".trim() }

fn saved_line(page_count: Int = 0, folder: Str = ".") -> Text {
  verse = "{folder}/verse"
  if page_count == 0 { return "Saved {verse}.wav and {verse}.svg\n" }
  "Saved {verse}.wav, {verse}.svg and {verse}-page-1.svg to {verse}-page-{page_count}.svg\n"
}

// Runs the example, which has to be in verse.txt, and compares all that's printed.
fn expect_printed(example: Example, stderr: Text = saved_line()) {
  expect run_command(command_for(example)) == CommandResult { stdout: example.sheet, stderr }
}

// The run prints just these messages, and saves nothing.
fn expect_refused(command: Str, exit_code: u8, messages: [Text]) {
  stderr = messages.map(message => "rhyme-tune: {message}\n").join("")
  expect run_command(command) == CommandResult { exit_code, stderr }
  expect read_file_bytes("verse.wav") is none and read_file("verse.svg") is none
}

const no_stress =
  "is unfit: it has no stress. Put a star before each stressed syllable, as in a-*way"

const stray_star = "a star goes just before its syllable, as in a-*way"
const needs_chorus = "--chorus-tune needs a chorus. Mark one with a line that has only Chorus:"

// --- The printed sheet and the options ---

test "each syllable is printed with its note" with scenarios {
  expected = """
    Cleanup Time
    D major, 4/4 time, 112 beats a minute

    Line 2: question, rhyme A
    chord  D                                            A7
    sing         |  *Time  to  *put  the  |  *toys  a-  *way,
    note   rest  |  F♯     F♯  A     B    |  A      F♯  E      rest
                 |  mi     mi  sol   la   |  sol    mi  re
    beats  4     |  1      1   1     1    |  1      1   1      ½

    Line 3: answer, rhyme A
    chord  A7        D                           A7         D
    sing   We'll  |  *play  with  *them  an-  |  *oth-  er  *day.        |
    note   E      |  F♯     F♯    A      A    |  G      E   D      rest  |
           re     |  mi     mi    sol    sol  |  fa     re  do           |
    beats  ½      |  1      1     1      1    |  1      1   1      1     |

    """
  with_verse(samples.cleanup, () => {
    expect run_command("verse.txt") == CommandResult { stdout: expected, stderr: saved_line() }
  })
}

test "syllables with only a mark or a symbol between them each get a note" with scenarios {
  example = each(examples.little_star, examples.wide_pauses, examples.symbols)
  with_verse(example.verse, () => expect_printed(example))
}

test "comments, labels, odd marks and right-to-left words are printed as they should be"
    with scenarios {
  example = each(examples.snack_time, examples.hebrew, examples.odd_marks)
  with_verse(example.verse, () => expect_printed(example))
}

test "the key, the meter, the tempo and the tune can be chosen" with scenarios {
  with_verse(samples.cleanup, () => {
    sheet = run_command("verse.txt --key Eb --meter 6/8 --tempo 60").stdout
    expect sheet.contains("E♭ major, 6/8 time, 60 beats a minute\n")
    expect sheet.contains("B♭7") and sheet.contains("⅔")
    expect run_command("verse.txt --tune 2").stdout != run_command("verse.txt").stdout
  })
}

test "each meter has its own easy tempo" with scenarios {
  (signature, tempo) = each(("4/4", 112), ("6/8", 76), ("3/4", 138))
  with_verse("*Stop", () => {
    sheet = run_command("verse.txt --meter {signature}").stdout
    expect sheet.contains("{signature} time, {tempo} beats a minute\n")
  })
}

test "a wrong option is refused" with scenarios {
  option = each("--key A", "--meter 5/4", "--tempo 29", "--tempo 241", "--tune one")
  with_verse(samples.cleanup, () => { expect run_command("verse.txt {option}").exit_code == 2 })
}

// --- Verses that are refused ---

test "a missing verse exits with 2" with scenarios {
  with_verse("", () => expect_refused("x", 2, ["\"x\": no such file or folder"]))
}

test "a verse that can't be set is explained, and exits with 1" with scenarios {
  (text, messages): (Text, List<Text>) = each(
    ("", ["the verse has no lines to sing"]),
    ("*go\na*way", ["line 2: {stray_star}"]),
    ("one\n*two\nthree", ["line 1 {no_stress}", "line 3 {no_stress}"]),
    ("la\n".repeat(12), List.filled_by(12, at => "line {at + 1} {no_stress}")),
  )
  with_verse(text, () => expect_refused("verse.txt", 1, messages))
}

test "a line that doesn't fit the meter that was chosen is unfit" with scenarios {
  message = "line 2 is unfit: \"ery-bod-y\" is 3 unstressed syllables in a row, "
    + "and 6/8 time has room for 2. Stress one of them"
  with_verse("*Hick-o-ry *dick-o-ry *dock\n*Ev-ery-bod-y *knock\n", () => {
    expect_refused("verse.txt --meter 6/8", 1, [message])
  })
}

test "a mistake, or --chorus-tune with no chorus, is told of in place of an unfit line"
    with scenarios {
  with_verse("no stress here\n", () => {
    expect_refused("verse.txt --chorus-tune 3", 2, [needs_chorus])

    write_file("verse.txt", "no stress here\n*Put the *toys a*way\n")
    expect_refused("verse.txt", 1, ["line 2: {stray_star}"])
  })
}

// --- Keys ---

test "in G, the children aren't asked for the high E" with scenarios {
  with_verse(samples.cleanup, () => {
    expect run_command("verse.txt --key F --tempo 240").stdout.contains("sol   la ")
    sheet = run_command("verse.txt --key G --tempo 240").stdout
    expect sheet.contains("note   rest  |  B      B   D     C    |  D      B   A      rest\n")
    expect not sheet.contains(" E ") and not sheet.contains(" la ")
  })
}

test "G works with the other options, and with or without a chorus" with scenarios {
  example =
    each(examples.hickory_in_g, examples.cleanup_in_g, examples.waltz_in_g, examples.chorus_in_g)
  with_verse(example.verse, () => expect_printed(example))
}

test "an unfit line is reported in G too" with scenarios {
  with_verse("*Time to *put the *toys a-*way, [A]\nWe will play an-oth-er day. [A]\n", () => {
    expect_refused("verse.txt --key G", 1, ["line 2 {no_stress}"])
  })
}

test "a key that isn't offered exits with 2, and saves nothing" with scenarios {
  key = each("A", "Gb")
  with_verse(examples.hickory_in_g.verse, () => {
    expect_refused("verse.txt --key {key}", 2, ["--key has to be C, D, Eb, E, F or G (see --help)"])
  })
}

test "--help lists G" with scenarios {
  with_verse("", () => {
    expect run_command("--help").stdout.contains("C, D, Eb, E, F or G major")
  })
}

// --- New rhymes ---

fn new_rhyme_notice(line: Int, label: Str, label_line: Int) -> Text {
  "rhyme-tune: line {line}: [{label}] ends differently from line {label_line}, "
    + "so it starts a new rhyme\n"
}

test "a reused label keeps its stresses, and a new rhyme is told of once" with scenarios {
  (example, notices) = each(
    (examples.reused_label, new_rhyme_notice(4, "A", 1)),
    (examples.same_size, ""),
    (examples.size_returns, new_rhyme_notice(5, "A", 2)),
    (examples.mixed_endings, ""),
    (examples.new_size_twice, new_rhyme_notice(4, "A", 1)),
  )
  with_verse(example.verse, () => expect_printed(example, notices + saved_line()))
}

test "new rhymes are told of in line order, each with its label's first line" with scenarios {
  text = "*go [A]\n*up [é]\n\n*pup-py [É]\n*tid-y [a]\n\n*hap-pi-ly [A]\n*me [É]"
  with_verse(text, () => {
    expect run_command("verse.txt --tempo 240").stderr
      == new_rhyme_notice(4, "É", 2)
        + new_rhyme_notice(5, "A", 1)
        + new_rhyme_notice(7, "A", 1)
        + saved_line()
  })
}

test "a new rhyme that starts in the chorus is told of once, where it's written" with scenarios {
  with_verse("*go [A]\nChorus:\n*up\n*tid-y [A]\nChorus:\nChorus:", () => {
    expect run_command("verse.txt --tempo 240").stderr == new_rhyme_notice(4, "A", 1) + saved_line()
  })
}

test "a new rhyme is told of if just the sound is saved, but not in a refusal" with scenarios {
  text = "*go [A]\n\n*tid-y [A]"
  with_verse(text, () => {
    write_file("verse.svg/inside", "")
    expect run_command("verse.txt").stderr.starts_with(new_rhyme_notice(3, "A", 1))

    write_file("tidy.svg", text)
    write_file("unfit.txt", "{text}\nla")
    for name in ["tidy.svg", "unfit.txt"] {
      expect not run_command(name).stderr.contains("new rhyme")
    }
  })
}

// --- The chorus ---

test "the chorus is printed in full each time, under the numbers where it's written"
    with scenarios {
  (example, page_count) = each(
    (examples.tidy_up, 2),
    (examples.shared_rhyme, 0),
    (examples.unlabeled_chorus, 0),
    (examples.hurried_pickup, 0),
  )
  with_verse(example.verse, () => expect_printed(example, saved_line(page_count)))
}

test "a mistake in the chorus's marks is told with the mark's line number" with scenarios {
  couplet = "*Time to *put the *toys a-*way, [A]\nWe'll *play with *them an-*oth-er *day. [A]"
  second_chorus =
    "the chorus already has its lines. To sing it again, leave a blank line after this one"
  (text, message) = each(
    (
      "{couplet}\n\nChorus:\n\n*Ti-dy *up, *ti-dy *up!\n",
      "line 4: the chorus has no lines. Put them right under this one",
    ),
    (
      "Chorus:\n*Ti-dy *up, *ti-dy *up!\n\n{couplet}\n\nChorus:\n*Put the *ted-dy *in the *bas-ket.\n",
      "line 7: {second_chorus}",
    ),
    ("Chorus:\n*Ti-dy *up!\n\nChorus:\nChorus: *go\n", "line 4: {second_chorus}"),
    (
      "Chorus:\n*Ti-dy *up!\n{"Chorus:\n".repeat(100)}",
      "line 102: the chorus can be sung at most 100 times",
    ),
  )
  with_verse(text, () => expect_refused("verse.txt", 1, [message]))
}

test "words on the line of a Chorus: are refused, and nothing is saved" with scenarios {
  (text, number) = each(
    ("Chorus: *Ti-dy *up, *ti-dy *up", 1),
    ("# Tidy\nno stress here\n\nCHORUS: *Ti-dy *up, *ti-dy *up\n", 4),
  )
  message = "line {number}: Chorus: goes on a line of its own, with the words under it"
  with_verse(text, () => expect_refused("verse.txt", 1, [message]))
}

test "*Cho-rus: is sung" with scenarios {
  with_verse(examples.sung_chorus_word.verse, () => expect_printed(examples.sung_chorus_word))
}

test "--chorus-tune picks the chorus's melody, and is 100 by default" with scenarios {
  with_verse("Chorus:\n*Ti-dy *up, *ti-dy *up, *ti-dy *up!", () => {
    command = "verse.txt --tempo 240"
    sheet = run_command(command).stdout
    expect run_command("{command} --chorus-tune 100 --tune 6").stdout == sheet
    other = run_command("{command} --chorus-tune 6")
    expect other.exit_code == 0 and other.stdout != sheet
  })
}

test "--chorus-tune for a verse with no chorus exits with 2, and saves nothing" with scenarios {
  text = "{samples.cleanup}\n\n{each("# Chorus", "Chorus 1:")}\n*Ti-dy *up, *ti-dy *up!\n"
  number = each(2, 100)
  with_verse(text, () => expect_refused("verse.txt --chorus-tune {number}", 2, [needs_chorus]))
}

test "--help shows how to write a chorus" with scenarios {
  with_verse("", () => {
    help = run_command("--help").stdout
    expect help.contains("Chorus:\n*Ti-dy *up") and help.contains("--chorus-tune N")
  })
}

// --- Saving ---

test "the sound and the sheet are saved in the folder that's named" with scenarios {
  with_verse(samples.cleanup, () => {
    expect run_command("verse.txt --out songs/new --tempo 105").exit_code == 0
    expect read_file("songs/new/verse.svg") is some(sheet) and sheet.starts_with("<svg ")
    saved = read_file_bytes("songs/new/verse.wav") else panic("it wasn't saved")
    expect saved.size == 44 + 2 * (5 * 8 + 3) * 6300  // Five bars, and the last chord's ring.
    expect saved.le32(4) == u32(saved.size - 8) and saved.le32(40) == u32(saved.size - 44)
  })
}

test "the sound and both sheets are of the song that was asked for" with scenarios {
  key = each(Key.f, Key.g)
  song = samples.song_in(key, verse.read(samples.cleanup), Meter.waltz, 5)
  piece = Performance { song, key, tempo: 240 }
  var heard = List<F64>()
  sound.play(piece, part => heard.extend(part))
  with_verse(samples.cleanup, () => {
    printed = run_command("verse.txt --meter 3/4 --tune 5 --key {key} --tempo 240").stdout
    expect printed == text_sheet.render(piece)
    expect read_file("verse.svg") == Sheet(piece).render()
    expect read_file_bytes("verse.wav") == wav.header(heard.size) + wav.encode(heard)
  })
}

test "the verse is never overwritten" with scenarios {
  name = each("tidy.wav", "tidy.svg")
  with_verse("", () => {
    write_file(name, samples.cleanup)
    expect run_command(name) == CommandResult {
      exit_code: 2,
      stderr: "rhyme-tune: saving ./{name} would overwrite the verse. Choose another folder with --out\n",
    }

    expect read_file(name) == samples.cleanup
  })
}

test "a folder that can't be made exits with 3" with scenarios {
  with_verse(samples.cleanup, () => {
    outcome = run_command("verse.txt --out verse.txt")
    expect outcome.exit_code == 3 and outcome.stdout == ""
  })
}

test "a sheet that can't be saved exits with 3" with scenarios {
  with_verse(samples.cleanup, () => {
    write_file("verse.svg/inside", "")
    expect run_command("verse.txt")
      == CommandResult { exit_code: 3, stderr: "rhyme-tune: \"./verse.svg\": it's a folder\n" }
  })
}

test "whatever fails, each file is whole, and a run that lost one says so" with scenarios {
  command = "verse.txt --meter 6/8 --tempo 240"
  text = "*Stop\n".repeat(9)
  names = ["verse.wav", "verse.svg", "verse-page-1.svg", "verse-page-2.svg"]
  with_verse(text, () => {
    expect run_command("{command} --out expected").exit_code == 0
    for name in names { write_file(name, "old") }

    outcome = simulate(() => run_command(command))
    expect read_file("verse.txt") == text
    for name in names {
      is_new = read_file_bytes(name) == read_file_bytes("expected/{name}")
      expect is_new or (outcome.exit_code != 0 and read_file(name) == "old")
    }
  })
}

// --- Pages ---

test "a long song is also saved in pages" with scenarios {
  example = examples.three_stanzas
  piece = Performance {
    song: samples.song_in(:d, verse.read(example.verse), none),
    key: :d,
    tempo: 76,
  }

  with_verse(example.verse, () => {
    expect_printed(example, saved_line(page_count: 2))
    expect read_file("verse.svg") == Sheet(piece).render()
    expect [1, 2, 3].filter_map(number => read_file("verse-page-{number}.svg"))
      == Sheet(piece).render_pages()
  })
}

test "a page that can't be saved exits with 3" with scenarios {
  with_verse(examples.three_stanzas.verse, () => {
    write_file("verse-page-2.svg/keep.txt", "A folder has the second page's name.\n")
    expect run_command("verse.txt") == CommandResult {
      exit_code: 3,
      stderr: "rhyme-tune: \"./verse-page-2.svg\": it's a folder\n",
    }
  })
}

// --- Old pages ---

fn old_page_notice(path: Str) -> Text { "rhyme-tune: {path} is not part of this song\n" }

test "pages from an earlier, longer version stay" with scenarios {
  command = "verse.txt --out songs --tempo 240"
  with_verse("*go\n".repeat(17), () => {
    expect run_command(command).stderr
      .ends_with("songs/verse-page-1.svg to songs/verse-page-3.svg\n")
    for line_count in [9, 8] {
      write_file("verse.txt", "*go\n".repeat(line_count))
      expect run_command(command).exit_code == 0
      for number, footer in ["Page 1 of 2", "Page 2 of 2", "Page 3 of 3"] {
        expect read_file("songs/verse-page-{number + 1}.svg")?.contains(footer) == true
      }
    }
  })
}

test "old pages are told of when the song no longer has any" with scenarios {
  (example, pages) = each(
    (examples.couplet_in_g, ["./verse-page-1.svg", "./verse-page-2.svg"]),
    (examples.all_done, ["./verse-page-09.svg", "./verse-page-10.svg"]),
  )
  with_verse(example.verse, () => {
    for page in reverse pages { write_file(page.trim_prefix("./"), "old") }
    expect_printed(example, saved_line() + pages.map(page => old_page_notice(page)).join(""))
  })
}

test "an old page is told of past a missing number, but not if it's been replaced" with scenarios {
  example = Example { ..examples.five_couplets, options: "--out out" }
  with_verse(example.verse, () => {
    for name in ["out/verse-page-2.svg", "out/verse-page-5.svg"] { write_file(name, "old") }
    expect_printed(example, saved_line(2, "out") + old_page_notice("out/verse-page-5.svg"))
  })
}

type PageNumber = Int where 1 <= it <= 12
type LineCount = Int where 1 <= it <= 17  // Up to three pages.

test "every page in the folder is this song's, or else is kept and told of in order" (
  old_numbers: List<PageNumber>,
  line_count: LineCount,
) with scenarios {
  with_verse("*go\n".repeat(line_count), () => {
    for number in old_numbers { write_file("out/verse-page-{number}.svg", "old") }
    outcome = run_command("verse.txt --out out --meter 6/8 --tempo 240")
    expect outcome.exit_code == 0 and outcome.stderr.starts_with("Saved ")

    var notices = ""
    for number in 1..=12 {
      page = read_file("out/verse-page-{number}.svg")
      expect page is not none or not old_numbers.has(number)
      if page == "old" { notices.add(old_page_notice("out/verse-page-{number}.svg")) }
    }

    expect outcome.stderr.cut('\n').1 == notices
  })
}

test "an old page may have any number, but no other file is taken for one" with scenarios {
  pages = ["0", "01", "9", "010", "11", "99999999999999999999", "100000000000000000000"].map(
    number => "verse-page-{number}.svg"
  )
  others = ["", "x", "-3", "+3", "3a", "3.5", "3-page-1"].map(number => "verse-page-{number}.svg")
    + ["verse-page-3.svg.bak", "verse-page-3.wav", "my-verse-page-3.svg", "in/verse-page-3.svg"]
  with_verse("*go\n".repeat(9), () => {
    for name in pages + others { write_file(name, "old") }
    expect run_command("verse.txt --tempo 240").stderr.cut('\n').1
      == pages.map(name => old_page_notice("./{name}")).join("")
  })
}

test "a run that's refused, or fails to save, tells of no old page" with scenarios {
  (text, options, exit_code) =
    each(("la", "", 1), ("*go", " --chorus-tune 2", 2), ("*go\n".repeat(9), "", 3))
  with_verse(text, () => {
    write_file("verse-page-2.svg/keep.txt", "A folder has the second page's name.")
    write_file("verse-page-3.svg", "old")
    outcome = run_command("verse.txt --tempo 240{options}")
    expect Int(outcome.exit_code) == exit_code and not outcome.stderr.contains("not part")
  })
}

test "a folder that can't be listed is told of, and the exit code stays 0" with scenarios {
  with_verse(examples.couplet_in_g.verse, () => {
    outcome = simulate(replay: "error(Fs.list, 1, failed(denied))", () => {
      run_command(command_for(examples.couplet_in_g))
    })

    expect outcome == CommandResult {
      stdout: examples.couplet_in_g.sheet,
      stderr: saved_line() + "rhyme-tune: couldn't look for old pages: \".\": access is denied\n",
    }
  })
}

test "whatever fails, a run that ends well doesn't pass over an old page in silence"
    with scenarios {
  with_verse("*go", () => {
    write_file("verse-page-1.svg", "old")
    outcome = simulate(() => run_command("verse.txt --meter 6/8 --tempo 240"))
    expect read_file("verse-page-1.svg") == "old"

    // The write of the "Saved" message can itself be what fails.
    notices = outcome.stderr.trim_prefix(saved_line())
    if outcome.exit_code == 0 {
      expect notices == old_page_notice("./verse-page-1.svg")
        or notices.starts_with("rhyme-tune: couldn't look for old pages: ")
    }

    if notices.contains("not part") {
      expect read_file_bytes("verse.wav") is not none and read_file("verse.svg") is not none
    }
  })
}
