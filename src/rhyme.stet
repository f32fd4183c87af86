// Finds the lines that rhyme, and how much of their endings they have in common.
import ./verse { Line }

pub data Rhyme {
  lines: List<Size>,  // Positions in the verse, in order.
  closing_size: Int,  // How many syllables at the end of each line are sung alike.
}

// Puts each line in one rhyme. A line with no label has a rhyme to itself. Every line needs a
// stress.
pub fn group(lines: [Line]) -> List<Rhyme> {
  var rhymes = List<Rhyme>(), positions = Map<Text, Size>()
  for index, line in lines {
    size = last_foot_size(line)
    if line.rhyme is some(label) and positions.get(label) is some(position) {
      edit rhyme = rhymes[position]
      rhyme.lines.push(index)
      rhyme.closing_size = min(rhyme.closing_size, size)
    } else {
      if line.rhyme is some(label) { positions[label] = rhymes.size }
      rhymes.push(Rhyme { lines: [index], closing_size: size })
    }
  }

  rhymes
}

fn last_foot_size(line: Line) -> Int {
  last_stress = line.syllables.find_last_where(syllable => syllable.is_stressed)
    else panic("a line with no stress is unfit")
  line.syllables.size - last_stress
}
