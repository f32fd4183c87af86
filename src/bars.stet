// Writes a song out as whole bars, with rests between its notes. The sheets and the sound are all
// made from these.
import ./meter { Length, Meter }
import ./scale { Chord }
import ./song { Note, Song }

// A note, or a rest if it has none. A chord lasts through the rests that follow it.
pub data Event { start: Int, length: Length, chord: Chord, note: Note? }

pub fn Event.end(self) -> Int { @start + @length }

pub data Bar { events: List<Event> }

pub fn write_out(tune: Song) -> List<Bar> {
  // Every bar adds up to what its time signature says.
  claim every bar in result {
    bar.events.sum(event => event.length) == 8 * tune.meter.top / tune.meter.bottom
  }

  notes = tune.phrases.join([])
  var written = List<Bar>(), cursor = Cursor { next_note: 0, chord: :tonic }
  for bar_start in 0..tune.length by tune.meter.bar {
    written.push(fill_bar(notes, edit cursor, bar_start, tune.meter))
  }

  if cursor.next_note < notes.size { panic("a note overlaps another, or comes after the end") }

  written
}

data Cursor { next_note: Size, chord: Chord }

fn fill_bar(notes: [Note], edit cursor: Cursor, bar_start: Int, time: Meter) -> Bar {
  claim result.events.sum(event => event.length) == time.bar

  var events = List<Event>(), filled = 0
  while filled < time.bar {
    start = bar_start + filled
    note = notes.get(cursor.next_note)
    if note is some(due) and due.start == start {
      if filled + due.length > time.bar { panic("a note crosses a bar line") }
      events.push(Event { start, length: due.length, chord: due.chord, note: due })
      cursor = Cursor { next_note: cursor.next_note + 1, chord: due.chord }
      filled += due.length
    } else {
      until = if note is some(later) { min(later.start - bar_start, time.bar) } else { time.bar }
      length = rest_length(filled, until, time)
      events.push(Event { start, length, chord: cursor.chord, note: none })
      filled += length
    }
  }

  Bar { events }
}

// A rest is written as the largest unit of the meter that starts there and fits.
fn rest_length(from: Int, until: Int, time: Meter) -> Length {
  for unit in [time.bar, time.pulse, time.beat] {
    if from % unit == 0 and from + unit <= until { return unit }
  }

  1
}

// Splits the bars into a row for each line of the verse, as a hymnal does. A row starts with its
// line's pickup, so a bar may be shared by two rows. The first row also has the introduction.
pub fn rows(tune: Song) -> List<List<Event>> {
  var split: List<List<Event>> = [[]]
  for bar in write_out(tune) {
    for event in bar.events {
      if tune.phrases.get(split.size) is some(next) and next[0].start == event.start {
        split.push([])
      }

      split[split.size - 1].push(event)
    }
  }

  split
}
