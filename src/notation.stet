// Draws a staff with its notes and rests, in SVG. The top line is at y = 0, and the bottom at 40.
import markup
import ./layout { Placed, Staff }
import ./meter { Meter }
import ./scale { Key }

// A shape for each Symbol, and the sheet's styles. They're paths, so the sheet needs no music font.
pub const symbols: Html = embed "symbols.svg"

type Symbol =
  | clef
  | sharp
  | flat
  | filled
  | hollow
  | dot
  | flag_up
  | flag_down
  | bar_rest
  | half_rest
  | quarter_rest
  | eighth_rest

const middle_line = 20
const stem_length = 34

// `step` counts letters up from middle C.
fn step_y(step: Int) -> Int { 50 - 5 * step }

fn symbol(shape: Symbol, x: Int, y: Int) -> Html { "<use href='#{shape}' x='{x}' y='{y}'/>" }

fn stroke(x1: Int, y1: Int, x2: Int, y2: Int) -> Html {
  "<line class='ink' x1='{x1}' y1='{y1}' x2='{x2}' y2='{y2}'/>"
}

// The room for the clef and the signatures, which are to the left of x = 0.
pub fn opening_width(key: Key) -> Int { 78 + 10 * key.sharps.abs() }

// Only the first staff shows the meter, and only the last ends with a double bar.
pub fn draw(staff: Staff, key: Key, time: Meter, is_first: Bool, is_last: Bool) -> Html {
  left = -opening_width(key)
  var parts = List<Html>()
  for y in 0..=40 by 10 {
    parts.push("<line class='staff' x1='{left}' y1='{y}' x2='{staff.width}' y2='{y}'/>")
  }

  parts.push(symbol(:clef, left + 20, 0))
  (sign, steps) = if key.sharps > 0 {
    (Symbol.sharp, [10, 7, 11, 8])
  } else {
    (:flat, [6, 9, 5, 8])
  }

  for index in 0..key.sharps.abs() {
    parts.push(symbol(sign, left + 44 + 10 * index, step_y(steps[index])))
  }

  if is_first {
    parts.push("<text class='time' x='-18' y='19'>{time.top}</text>")
    parts.push("<text class='time' x='-18' y='39'>{time.bottom}</text>")
  }

  for x in staff.bar_lines { parts.push(stroke(x, 0, x, 40)) }
  if is_last {
    parts.push(stroke(staff.width - 8, 0, staff.width - 8, 40))
    parts.push("<rect x='{staff.width - 4}' width='5' height='40'/>")
  }

  for group in beam_groups(staff.events, time) {
    heads = group.filter_map(placed => head_of(placed, key))
    parts.push(if heads.is_empty() { rest(group[0], time) } else { notes(heads) })
  }

  "{parts}"
}

// Eighth notes in the same beat share a beam. Every other event is a group by itself.
fn beam_groups(events: [Placed], time: Meter) -> List<List<Placed>> {
  var groups = List<List<Placed>>()
  for index, placed in events {
    is_joined = index > 0
      and placed.event.start % time.beat != 0
      and is_eighth_note(placed)
      and is_eighth_note(events[index - 1])
    if is_joined { groups[groups.size - 1].push(placed) } else { groups.push([placed]) }
  }

  groups
}

fn is_eighth_note(placed: Placed) -> Bool {
  placed.event.note is not none and placed.event.length == 1
}

fn rest(placed: Placed, time: Meter) -> Html {
  if placed.event.length == time.bar { return symbol(:bar_rest, placed.x, 0) }

  match placed.event.length {
    1 => symbol(:eighth_rest, placed.x, 0)
    2 => symbol(:quarter_rest, placed.x, 0)
    3 => "{symbol(:quarter_rest, placed.x, 0)}{symbol(:dot, placed.x + 11, 15)}"
    4 => symbol(:half_rest, placed.x, 0)
    else => panic("a rest lasts a bar, a pulse, a beat or an eighth")
  }
}

data Head { x: Int, y: Int, length: Int }

fn head_of(placed: Placed, key: Key) -> Head? {
  note = try placed.event.note
  Head { x: placed.x, y: step_y(key.home_step + note.degree), length: note.length }
}

fn note_head(head: Head) -> Html {
  (shape, is_dotted) = match head.length {
    1 | 2 => (Symbol.filled, false)
    3 => (Symbol.filled, true)
    4 => (Symbol.hollow, false)
    6 => (Symbol.hollow, true)
    else => panic("no foot or closing has a note of this length")
  }

  var parts: List<Html> = [symbol(shape, head.x, head.y)]
  if head.y == step_y(0) { parts.push(stroke(head.x - 11, head.y, head.x + 11, head.y)) }

  // A dot goes in a space, never on a line.
  if is_dotted {
    parts.push(symbol(:dot, head.x + 13, head.y - if head.y % 10 == 0 { 5 } else { 0 }))
  }

  "{parts}"
}

// Draws one note, or several eighth notes under a beam.
fn notes(heads: [Head]) -> Html {
  is_up = heads.sum(head => head.y) > middle_line * heads.size
  (side, direction) = if is_up { (6, -1) } else { (-6, 1) }
  (first, last) = (heads[0], heads[heads.size - 1])

  // The beam leans the way that the notes go, and is moved out until no stem is too short.
  rise = 4 * (last.y - first.y).sign()
  leans = heads.map(head => if head.x == first.x {
    0
  } else {
    rise * (head.x - first.x) / (last.x - first.x)
  })

  var reach = Int.min_value()
  for index, head in heads {
    reach = max(reach, direction * (head.y - leans[index]) + stem_length)
  }

  tip = direction * reach

  var parts = heads.map(head => note_head(head))
  for index, head in heads {
    parts.push(stroke(head.x + side, head.y + direction, head.x + side, tip + leans[index]))
  }

  if heads.size > 1 {
    (from, to, depth) = (first.x + side, last.x + side, -5 * direction)
    parts.push("<path d='M{from} {tip}L{to} {tip + rise}v{depth}L{from} {tip + depth}z'/>")
  } else if first.length == 1 {
    parts.push(symbol(if is_up { :flag_up } else { :flag_down }, first.x + side, tip))
  }

  "{parts}"
}
