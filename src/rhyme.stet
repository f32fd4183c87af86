// Finds the lines that rhyme, and how much of their endings they have in common.
import ./verse { Line }

pub data Rhyme {
  lines: List<Size>,  // Positions in the verse, in order.
  closing_size: Int,  // How many syllables at the end of each line are sung alike.
}

// Each line of a verse is in exactly one group.
pub type Rhymes {
  pub readonly groups: List<Rhyme>,
  pub readonly group_of: List<Size>,  // Each line's position in `groups`.
}
  claim every index, position in @group_of {
    position < @groups.size and @groups[position].lines.has(index)
  }
  claim every position, rhyme in @groups {
    rhyme.lines.size > 0
      and every index in rhyme.lines { index < @group_of.size and @group_of[index] == position }
  }

pub spec fn are_rhyming(first: Line, second: Line) -> Bool {
  first.rhyme is not none and first.rhyme == second.rhyme
}

// Whether the line has at least this many syllables from its last stress on.
pub spec fn has_ending_of(line: Line, size: Int) -> Bool {
  1 <= size <= line.syllables.size
    and every at in line.syllables.size - size + 1..line.syllables.size {
      not line.syllables[at].is_stressed
    }
}

// How many syllables the line has from its last stress on.
pub spec fn ending_size(line: Line) -> Int {
  line.syllables.size - (line.syllables.find_last_where(syllable => syllable.is_stressed) else 0)
}

// The shortest ending among the lines that have this line's label in its stanza.
pub spec fn label_size(lines: [Line], line: Line) -> Int {
  lines
      .filter(other => other.rhyme == line.rhyme and other.stanza == line.stanza)
      .map(other => ending_size(other))
      .min()
    else 0
}

// Whether every line that rhymes with this one has an ending of at least this size.
pub spec fn shares_ending_of(lines: [Line], line: Line, size: Int) -> Bool {
  every other in lines {
    if are_rhyming(line, other) { has_ending_of(other, size) }
  }
}

// Rhyming lines are in one group, whose closing is as long as all of their endings allow.
pub spec fn Rhymes.suit(self, lines: [Line]) -> Bool {
  @group_of.size == lines.size and every index, line in lines {
    closing_size = @groups[@group_of[index]].closing_size
    has_ending_of(line, closing_size)
      and (line.rhyme is none or not shares_ending_of(lines, line, closing_size + 1))
      and every at, other in lines {
        if are_rhyming(line, other) { @group_of[at] == @group_of[index] }
      }
  }
}

// A line with no label has a group to itself.
pub fn group(lines: [Line]) -> Rhymes {
  proved require every line in lines { line.syllables.any(syllable => syllable.is_stressed) }
  claim never panics
  claim result.suit(lines)

  // No other stanza has a say in which syllable begins a line's closing, and so gets a strong beat.
  claim every index, line in lines {
    line.rhyme is none
      or result.groups[result.group_of[index]].closing_size == label_size(lines, line)
  }

  var groups = List<Rhyme>(), group_of = List<Size>(), positions = Map<Text, Size>()
  spec var shortest = List<Int>()
  for index, line in lines {
    invariant group_of.size == index and shortest.size == groups.size
    invariant every at, position in group_of {
      position < groups.size and groups[position].lines.has(at)
    }

    invariant every label, position in positions {
      position < groups.size and lines[shortest[position]].rhyme == label
    }

    invariant every position, at in shortest {
      0 <= at < index and not has_ending_of(lines[at], groups[position].closing_size + 1)
    }

    invariant every at, position in group_of {
      has_ending_of(lines[at], groups[position].closing_size)
        and if lines[at].rhyme is some(label) { positions.get(label) == position }
    }

    size = last_foot_size(line)
    if line.rhyme is some(label) and positions.get(label) is some(position) {
      spec shortest[position] = if size < groups[position].closing_size {
        index
      } else {
        shortest[position]
      }

      group_of.push(position)
      edit rhyme = groups[position]
      rhyme.lines.push(index)
      rhyme.closing_size = min(rhyme.closing_size, size)
    } else {
      spec shortest += [index]
      if line.rhyme is some(label) { positions[label] = groups.size }
      group_of.push(groups.size)
      groups.push(Rhyme { lines: [index], closing_size: size })
    }
  }

  Rhymes { groups, group_of }
}

fn last_foot_size(line: Line) -> Int {
  claim has_ending_of(line, result) and not has_ending_of(line, result + 1)

  last_stress = line.syllables.find_last_where(syllable => syllable.is_stressed)
    else panic("a line with no stress is unfit")
  line.syllables.size - last_stress
}
