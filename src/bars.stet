// Writes a song out as whole bars, with rests between its notes. The sheets and the sound are all
// made from these.
import ./meter { Length, Meter }
import ./scale { Chord }
import ./song { Note, Song, joined }

// A note, or a rest if it has none. A chord lasts through the rests that follow it.
pub data Event { start: Int, length: Length, chord: Chord, note: Note? }

pub fn Event.end(self) -> Int { @start + @length }

pub data Bar { events: List<Event> }

pub spec fn events_in(written: [Bar]) -> [Event] { written.flat_map(bar => bar.events) }

pub spec fn notes_in(events: [Event]) -> [Note] { events.filter_map(event => event.note) }

// The events follow one another from `start`, and each has its note's time, length and chord.
pub spec fn Bar.keeps_time(self, start: Int) -> Bool {
  every at, event in @events {
    event.start == start + @events[..at].sum(before => before.length)
      and if event.note is some(note) {
        note.start == event.start and note.length == event.length and note.chord == event.chord
      }
  }
}

pub fn write_out(song: Song) -> List<Bar> {
  claim never panics
  claim terminates

  // Every bar adds up to what its time signature says.
  claim every bar in result {
    bar.events.sum(event => event.length) == 8 * song.meter.top / song.meter.bottom
  }

  // The bars last as long as the song, and hold each of its notes once, in order and at its time.
  claim result.size * song.meter.bar == song.length
  claim notes_in(events_in(result)) == joined(song.phrases)
  claim every index, bar in result { bar.keeps_time(index * song.meter.bar) }

  notes = song.notes()
  var written = List<Bar>(), cursor = Cursor { next_note: 0, chord: :tonic }
  for index in 0..song.length / song.meter.bar {
    invariant notes_in(events_in(written)) == notes[..cursor.next_note]

    written.push(fill_bar(notes, edit cursor, index * song.meter.bar, song))
  }

  written
}

data Cursor { next_note: Size, chord: Chord }

// No note has been passed over.
spec fn Cursor.is_at(self, time: Int, notes: [Note]) -> Bool {
  @next_note == notes.size or (@next_note < notes.size and time <= notes[@next_note].start)
}

fn fill_bar(notes: [Note], edit cursor: Cursor, bar_start: Int, song: Song) -> Bar {
  proved require song.has_room_for(notes), cursor.is_at(bar_start, notes)
  proved require 0 <= bar_start <= song.length - song.meter.bar, bar_start % song.meter.bar == 0
  claim never panics
  claim terminates
  claim result.events.sum(event => event.length) == song.meter.bar and result.keeps_time(bar_start)
  claim old cursor.next_note <= cursor.next_note and cursor.is_at(bar_start + song.meter.bar, notes)
  claim notes_in(result.events) == notes[old cursor.next_note..cursor.next_note]

  time = song.meter
  var events = List<Event>(), filled = 0
  while filled < time.bar {
    // A rest stops where the next note starts, so every note comes due.
    invariant old cursor.next_note <= cursor.next_note and cursor.is_at(bar_start + filled, notes)
    invariant filled <= time.bar and filled == events.sum(event => event.length)

    start = bar_start + filled
    note = notes.get(cursor.next_note)
    if note is some(due) and due.start == start {
      events.push(Event { start, length: due.length, chord: due.chord, note: due })
      cursor = Cursor { next_note: cursor.next_note + 1, chord: due.chord }
      filled += due.length
    } else {
      until = if note is some(later) { min(later.start - bar_start, time.bar) } else { time.bar }
      length = rest_length(filled, until, time)
      events.push(Event { start, length, chord: cursor.chord, note: none })
      filled += length
    }
  }

  Bar { events }
}

// A rest is written as the largest unit of the meter that starts there and fits.
fn rest_length(from: Int, until: Int, time: Meter) -> Length {
  for unit in [time.bar, time.pulse, time.beat] {
    if from % unit == 0 and from + unit <= until { return unit }
  }

  1
}

// Splits the bars into a row for each line of the verse, as a hymnal does. A row starts with its
// line's pickup, so a bar may be shared by two rows. The first row also has the introduction.
pub fn rows(song: Song) -> List<List<Event>> {
  claim never panics

  // Each row has just its own line's notes, and together they have all that the bars do.
  claim result.size == song.phrases.size
    and every index, row in result { notes_in(row) == song.phrases[index] }
  claim result.flat_map(row => row) == events_in(write_out(song))

  events = write_out(song).flat_map(bar => bar.events)
  var split = List<List<Event>>(), from = 0
  for index, phrase in song.phrases {
    invariant split.size == index and 0 <= from <= events.size
    invariant split.flat_map(row => row) == events[..from]
    invariant notes_in(events[from..]) == joined(song.phrases[index..])
    invariant index == 0 or from == events.size or events[from].note is not none

    prove joined(song.phrases[index..]) == phrase + joined(song.phrases[index + 1..])
    to = from + row_size(events[from..], phrase.size)
    prove notes_in(events[from..]) == notes_in(events[from..to]) + notes_in(events[to..])
    split.push(copy events[from..to])
    from = to
  }

  split
}

// Counts the events up to and including this many notes, and the rests after them.
fn row_size(events: [Event], note_count: Size) -> Size {
  proved require note_count <= notes_in(events).size
  claim never panics
  claim result <= events.size and notes_in(events[..result]).size == note_count
  claim result == events.size or events[result].note is not none

  var seen = 0
  for index, event in events {
    invariant seen == notes_in(events[..index]).size and seen <= note_count

    if event.note is none { continue }
    if seen == note_count { return index }
    seen += 1
  }

  events.size
}
