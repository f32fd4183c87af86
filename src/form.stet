// Decides which lines ask and which answer.
import ./verse { Line }

pub type Role = question | answer

pub data Part {
  role: Role,
  turn: Size,  // Its place in its stanza's tune. Questions have even turns, and answers odd ones.
}

// Questions and answers take turns, and every stanza ends with an answer. So a stanza with an odd
// number of lines asks its last question twice, as a limerick does.
pub fn parts(lines: [Line]) -> List<Part> {
  claim result.size == lines.size
  claim every index, part in result {
    if ends_stanza(lines, index) { part.role == :answer }
  }

  var assigned = List<Part>(), stanza_start = 0
  for index, line in lines {
    if line.stanza != lines[stanza_start].stanza { stanza_start = index }
    position = index - stanza_start
    turn = if ends_stanza(lines, index) {
      if position % 2 == 1 { position } else { max(position - 1, 1) }
    } else if position % 2 == 1 and ends_stanza(lines, index + 1) {
      position - 1
    } else {
      position
    }

    assigned.push(Part { role: if turn % 2 == 0 { :question } else { :answer }, turn })
  }

  assigned
}

fn ends_stanza(lines: [Line], index: Int) -> Bool {
  index + 1 == lines.size or lines[index + 1].stanza != lines[index].stanza
}
