// Decides which lines ask and which answer.
import ./verse { Line, are_repeats, is_copied, repeat_whole }

part proofs/form

pub type Role = question | answer

pub data Part {
  role: Role,
  turn: Size,  // Its place in its stanza's tune. Questions have even turns, and answers odd ones.
}

// Questions and answers take turns, and every stanza ends with an answer. So a stanza with an odd
// number of lines asks its last question twice, as a limerick does.
pub fn parts(lines: [Line]) -> List<Part> {
  claim result.size == lines.size
  claim every index, part in result {
    if ends_stanza(lines, index) { part.role == :answer }
  }

  claim if repeat_whole(lines) { repeat_chorus_parts(result, lines) }

  var assigned = List<Part>(), stanza_start = 0
  for index, line in lines {
    invariant assigned.size == index and every at, part in assigned { part == part_of(lines, at) }
    invariant if index == 0 {
      stanza_start == 0
    } else {
      0 <= stanza_start < index
        and lines[stanza_start].stanza == lines[index - 1].stanza
        and position_of(lines, index - 1) == index - 1 - stanza_start
    }

    if line.stanza != lines[stanza_start].stanza { stanza_start = index }
    assigned.push(part_at(lines, index, index - stanza_start))
  }

  proof repeats_have_one_part(lines, assigned)
  assigned
}

// In each singing, a line of the chorus has the same part, and comes after the same role.
pub spec fn repeat_chorus_parts(assigned: [Part], lines: [Line]) -> Bool {
  opaque
  assigned.size == lines.size and every first, line in lines {
    every second, other in lines {
      if are_repeats(line, other) {
        assigned[first] == assigned[second]
          and role_before(assigned, first) == role_before(assigned, second)
      }
    }
  }
}

// The introduction is at home, as an answer is.
pub fn role_before(assigned: [Part], index: Size) -> Role {
  if index == 0 { :answer } else { assigned[index - 1].role }
}

// `position` is the line's place in its stanza.
fn part_at(lines: [Line], index: Size, position: Size) -> Part {
  turn = if ends_stanza(lines, index) {
    if position % 2 == 1 { position } else { max(position - 1, 1) }
  } else if position % 2 == 1 and ends_stanza(lines, index + 1) {
    position - 1
  } else {
    position
  }

  Part { role: if turn % 2 == 0 { :question } else { :answer }, turn }
}

fn ends_stanza(lines: [Line], index: Int) -> Bool {
  index + 1 == lines.size or lines[index + 1].stanza != lines[index].stanza
}
