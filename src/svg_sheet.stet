// The sheet as a picture: staff notation with chords above it, and below it each syllable with its
// note's letter, for a reader who doesn't read music.
import markup
import ./bars
import ./form
import ./layout { Placed, Staff }
import ./notation
import ./pages { DrawnStaff }
import ./performance { Performance }
import ./rhyme
import ./scale { Chord, Key }

const page_width = 1000
const margin = 40
const title_size = 32

// Heights on a page, in pixels down from its top. The height of a text is that of its baseline.
const title_y = 62
const summary_y = 92
const first_staff_y = 170
const staff_spacing = 205

// Heights around a staff, from top to bottom. Its own five lines are from 0 to 40.
const band_top = -66
const chorus_word_y = -52
const shading_top = -50
const role_y = -32
const chord_y = -31
const hyphen_y = 74
const lyric_y = 79
const circle_y = 101
const letter_y = circle_y + 5  // This centers it in its circle.
const rhyme_label_y = 127
const row_bottom = 132  // The band and the shading both end here.

const circle_radius = 12

// Pale versions of the colors that classroom bells and chime bars have, from C to B. There's no
// bell for a sharp or a flat.
table bell_color(semitones_above_c: Int) -> Str? {
  0    => "#ffa9a3"
  2    => "#ffc785"
  4    => "#fff08a"
  5    => "#b9e88f"
  7    => "#8fe0d4"
  9    => "#b3b6ff"
  11   => "#f5b0ea"
  else => none
}

const rhyme_colors: List<Text> = ["#fff3d1", "#dff1ff", "#e6f7dc", "#fbe4f2", "#ebe6ff"]

// A stretch of a line that's shaded to show that it rhymes with another.
data Shading { from: Int, to: Int, label: Text, color: Text }

// A song's staves are drawn once, and then put in a frame for the whole sheet or for each page.
pub type Sheet { title: Text, summary: Text, staff_x: Int, staves: List<DrawnStaff> }

pub fn Sheet.new(piece: Performance) -> Sheet {
  staff_x = margin + notation.opening_width(piece.key)
  Sheet {
    title: piece.title(),
    summary: piece.summary(),
    staff_x,
    staves: draw_staves(piece, staff_x),
  }
}

pub fn Sheet.render(self) -> Text { @frame(@staves, room: @staves.size, footer: none) }

// Returns the sheet in numbered pages for printing, or no pages if all of it fits on one.
pub fn Sheet.render_pages(self) -> List<Text> {
  split = pages.split(@staves)
  if split.size == 1 { return [] }

  // A short page is as tall as a full one, so that it prints at the same size, and from the top.
  List.filled_by(split.size, index => {
    @frame(split[index], room: pages.max_staves, footer: "Page {index + 1} of {split.size}")
  })
}

// Puts the staves under the song's heading, in a picture that has room for this many.
fn Sheet.frame(self, staves: [DrawnStaff], room: Int, footer: Str?) -> Text {
  var drawn = List<Html>()
  var width = max(page_width, layout.text_width(@title, title_size) + 2 * margin)
  for index, staff in staves {
    y = first_staff_y + index * staff_spacing
    drawn.push("<g transform='translate({@staff_x} {y})'>{staff.picture}</g>\n")
    width = max(width, @staff_x + staff.width + margin)
  }

  height = first_staff_y + room * staff_spacing - margin
  if footer is some(text) {
    drawn.push("<text class='summary' x='{width / 2}' y='{height - 10}'>{text}</text>\n")
  }

  page: Html = """
    <svg xmlns="http://www.w3.org/2000/svg" width="{width}" height="{height}"
      viewBox="0 0 {width} {height}" fill="#222">
    <title>{@title}</title>
    {notation.symbols}<rect width="{width}" height="{height}" fill="#fff"/>
    <text class="title" x="{width / 2}" y="{title_y}">{@title}</text>
    <text class="summary" x="{width / 2}" y="{summary_y}">{@summary}</text>
    {drawn}</svg>

    """
  page.xml()
}

fn draw_staves(piece: Performance, left: Int) -> List<DrawnStaff> {
  time = piece.song.meter
  lines = piece.song.verse.lines
  parts = form.parts(lines)
  shadings = shade_rhymes(piece)
  var drawn = List<DrawnStaff>()
  for line, row in bars.rows(piece.song) {
    for index, staff in layout.staves(row, time.bar, page_width - margin - left) {
      is_last = staff.events[staff.events.size - 1].event.end() == piece.song.length
      var layers = List<Html>()
      if shadings[line] is some(shading) { layers.append(shade(staff, shading)) }
      if lines[line].place_in_chorus is some(place) {
        layers.append(chorus_marks(margin - left, begins_singing: place == 0 and index == 0))
      }

      if index == 0 {
        layers.push(
          "<text class='role' x='{margin - left}' y='{role_y}'>{parts[line].role.name}</text>"
        )
      }

      layers.push(notation.draw(staff, piece.key, time, is_first: drawn.is_empty(), is_last))
      layers.append(chord_names(staff, piece.key, time.pulse) + lyrics(staff, piece.key))
      stanza = lines[line].stanza
      drawn.push(DrawnStaff { picture: "{layers}", width: staff.width, stanza, line })
    }
  }

  drawn
}

// Draws a band in the margin, which ends at `edge`, and names the chorus above its first staff.
// They carry their own styles, so that a sheet with no chorus has nothing of them.
fn chorus_marks(edge: Int, begins_singing: Bool) -> List<Html> {
  height = row_bottom - band_top
  var marks: List<Html> = [
    "<rect class='band' x='{edge - 22}' y='{band_top}' width='10' height='{height}' fill='#8a3fb0'/>",
  ]

  if begins_singing {
    marks.push(
      "<text x='{edge}' y='{chorus_word_y}' style='font-size: 17px; font-weight: bold; text-anchor: start'>Chorus</text>"
    )
  }

  marks
}

// Returns each line's closing, unless the line rhymes with nothing but its own repeats.
fn shade_rhymes(piece: Performance) -> List<Shading?> {
  lines = piece.song.verse.lines
  var shadings = List<Shading?>.filled(lines.size, none)
  shaded = rhyme.group(lines).groups.filter(group => {
    group.lines.any(index => lines[index].number != lines[group.lines[0]].number)
  })

  for number, group in shaded {
    for index in group.lines {
      closing = piece.song.phrases[index].last_items(group.closing_size)
      shadings[index] = Shading {
        from: closing[0].start,
        to: closing[closing.size - 1].end(),
        label: lines[index].rhyme else panic("lines only rhyme by their labels"),
        color: rhyme_colors[number % rhyme_colors.size],
      }
    }
  }

  shadings
}

fn shade(staff: Staff, shading: Shading) -> List<Html> {
  closing = staff.events.filter(placed => shading.from <= placed.event.start < shading.to)
  (some(first), some(last)) = (closing.first(), closing.last()) else return []
  left = first.x - max(half_lyric(first) + 2, 28)
  right = last.x + max(half_lyric(last) + 2, 28)
  (width, height) = (right - left, row_bottom - shading_top)
  [
    "<rect x='{left}' y='{shading_top}' width='{width}' height='{height}' rx='10' fill='{shading.color}'/>",
    "<text class='rhyme' x='{(left + right) / 2}' y='{rhyme_label_y}'>rhyme {shading.label}</text>",
  ]
}

fn half_lyric(placed: Placed) -> Int {
  note = placed.event.note else return 0
  layout.text_width(note.syllable.text, layout.lyric_size) / 2
}

// Names each change of chord. A staff's first chord is named again, unless it's just for a pickup.
fn chord_names(staff: Staff, key: Key, pulse: Int) -> List<Html> {
  var names = List<Html>(), named: Chord? = none
  for placed in staff.events {
    if placed.event.start % pulse != 0 or placed.event.chord == named { continue }
    named = placed.event.chord
    names.push(
      "<text class='chord' x='{placed.x}' y='{chord_y}'>{key.chord_name(placed.event.chord)}</text>"
    )
  }

  names
}

fn lyrics(staff: Staff, key: Key) -> List<Html> {
  var texts = List<Html>()
  for index, placed in staff.events {
    note = placed.event.note else continue
    style = if note.syllable.is_stressed { "stressed" } else { "lyric" }
    texts.push("<text class='{style}' x='{placed.x}' y='{lyric_y}'>{note.syllable.text}</text>")
    texts.push(letter_circle(placed.x, key.pitch(note.degree)))
    texts.push(
      "<text class='letter' x='{placed.x}' y='{letter_y}'>{key.note_name(note.degree)}</text>"
    )
    if not note.syllable.ends_word {
      gap_end = if staff.events.get(index + 1) is some(next) {
        next.x - half_lyric(next)
      } else {
        staff.width
      }

      middle = (placed.x + half_lyric(placed) + gap_end) / 2
      texts.push(
        "<line class='ink' x1='{middle - 4}' y1='{hyphen_y}' x2='{middle + 4}' y2='{hyphen_y}'/>"
      )
    }
  }

  texts
}

fn letter_circle(x: Int, pitch: Int) -> Html {
  color = bell_color(pitch % 12)
    else return "<circle cx='{x}' cy='{circle_y}' r='{circle_radius}' fill='#fff' stroke='#222'/>"
  "<circle cx='{x}' cy='{circle_y}' r='{circle_radius}' fill='{color}'/>"
}
