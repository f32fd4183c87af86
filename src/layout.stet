// Spaces a row's notes along staves, leaving room for the words. Sizes are in pixels.
import unicode
import ./bars { Event }

// An event and the middle of its note head.
pub data Placed { event: Event, x: Int }

pub data Staff { events: List<Placed>, bar_lines: List<Int>, width: Int }

const bar_line_gap = 14

// There's no font to measure, so this errs on the wide side for bold text of this size.
pub fn text_width(text: Str, font_size: Int) -> Int {
  wide_count = text.char_list().count(c => unicode.is_upper(c) or c is 'm' | 'w' | '—' | '…')
  (6 * unicode.display_width(text) + 3 * wide_count) * font_size / 10
}

pub const lyric_size = 19

// The room that an event's symbol or syllable needs, with a hyphen or a space.
fn core_width(event: Event) -> Int {
  note = event.note else return 24
  max(text_width(note.syllable.text, lyric_size) + 14, 36)
}

fn natural_width(events: [Event], bar: Int) -> Int {
  events.sum(event => {
    core_width(event) + 3 * event.length + if event.end() % bar == 0 { bar_line_gap } else { 0 }
  })
}

// Breaks a row at bar lines into staves of this width. A bar that's wider gets a wider staff.
pub fn staves(row: [Event], bar: Int, width: Int) -> List<Staff> {
  // Aiming at equal shares avoids a last staff with just one note.
  total = natural_width(row, bar)
  share = total / total.ceil_div(width)
  var done = List<Staff>(), pending = List<Event>()
  for measure in row.chunks_by(event => event.start / bar) {
    used = natural_width(pending, bar)
    if used >= share or (used > 0 and used + natural_width(measure, bar) > width) {
      done.push(spread(pending.take(), bar, width))
    }

    pending.extend(measure)
  }

  done.push(spread(pending, bar, width))
  done
}

// Shares out the spare width by how long each event lasts. A very short line stays short.
fn spread(events: [Event], bar: Int, width: Int) -> Staff {
  natural = natural_width(events, bar)
  spare = max(min(width, 3 * natural) - natural, 0)
  duration = events.sum(event => Int(event.length))
  var placed = List<Placed>(), bar_lines = List<Int>(), left = 0
  for event in events {
    extra = spare * (event.end() - events[0].start) / duration
      - spare * (event.start - events[0].start) / duration
    room = core_width(event) + 3 * event.length + extra
    is_silent_bar = event.note is none and event.length == bar
    centered_in = if is_silent_bar { room } else { core_width(event) }
    placed.push(Placed { event, x: left + centered_in / 2 })
    left += room
    if event.end() % bar == 0 {
      left += bar_line_gap
      bar_lines.push(if event == events[events.size - 1] { left } else { left - bar_line_gap / 2 })
    }
  }

  Staff { events: placed, bar_lines, width: left }
}
