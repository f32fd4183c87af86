// Finds the lines that rhyme, and how much of their endings they have in common.
import ./syllable { Syllable }
import ./verse { Line, are_repeats, is_copied, repeat_whole }

pub data Rhyme {
  lines: List<Size>,  // Positions in the verse, in order.
  closing_size: Int,  // How many syllables at the end of each line are sung alike.
}

// Each line of a verse is in exactly one group.
pub type Rhymes {
  pub readonly groups: List<Rhyme>,
  pub readonly group_of: List<Size>,  // Each line's position in `groups`.
}
  claim every index, position in @group_of {
    position < @groups.size and @groups[position].lines.has(index)
  }
  claim every position, rhyme in @groups {
    rhyme.lines.size > 0
      and every index in rhyme.lines { index < @group_of.size and @group_of[index] == position }
  }

// Whether a line has at least this many syllables from its last stress on.
pub spec fn has_ending_of(syllables: [Syllable], size: Int) -> Bool {
  1 <= size <= syllables.size
    and every at in syllables.size - size + 1..syllables.size { not syllables[at].is_stressed }
}

// How many syllables the line has from its last stress on.
pub spec fn ending_size(line: Line) -> Int {
  line.syllables.size - (line.syllables.find_last_where(syllable => syllable.is_stressed) else 0)
}

// The shortest ending among the lines that have this line's label in its stanza.
pub spec fn label_size(lines: [Line], line: Line) -> Int {
  lines
      .filter(other => other.rhyme == line.rhyme and other.stanza == line.stanza)
      .map(other => ending_size(other))
      .min()
    else 0
}

// Lines rhyme if they have the same label, and it has the same size in their stanzas.
pub spec fn are_rhyming(lines: [Line], first: Line, second: Line) -> Bool {
  first.rhyme is not none
    and first.rhyme == second.rhyme
    and label_size(lines, first) == label_size(lines, second)
}

// Rhyming lines are in one group, whose closing has their label's size.
pub spec fn Rhymes.suit(self, lines: [Line]) -> Bool {
  @group_of.size == lines.size and every index, line in lines {
    closing_size = @groups[@group_of[index]].closing_size
    has_ending_of(line.syllables, closing_size)
      // No other stanza has a say in which syllable begins the closing, and gets a strong beat.
      and (line.rhyme is none or closing_size == label_size(lines, line))
      and every at, other in lines {
        if are_rhyming(lines, line, other) { @group_of[at] == @group_of[index] }
      }
  }
}

// A line of the chorus has the same syllables in each singing, and is in the same group.
pub spec fn Rhymes.join_repeats(self, lines: [Line]) -> Bool {
  opaque
  @group_of.size == lines.size and every first, line in lines {
    every second, other in lines {
      if are_repeats(line, other) {
        line.syllables == other.syllables and @group_of[first] == @group_of[second]
      }
    }
  }
}

proof fn chorus_keeps_its_sizes(lines: [Line], first: Size, second: Size) {
  require repeat_whole(lines), first < lines.size, second < lines.size
  require are_repeats(lines[first], lines[second])
  claim lines[first].syllables == lines[second].syllables
    and lines[first].rhyme == lines[second].rhyme
  claim label_size(lines, lines[first]) == label_size(lines, lines[second])

  // Each stanza is a copy of the other, so neither's size can be the greater.
  copy_is_no_longer(lines, first, second)
  copy_is_no_longer(lines, second, first)
}

proof fn copy_is_no_longer(lines: [Line], first: Size, second: Size) {
  require first < lines.size, second < lines.size, is_copied(lines, first, second)
  claim label_size(lines, lines[second]) <= label_size(lines, lines[first])
}

spec fn Rhymes.label_of(self, position: Int, lines: [Line]) -> Text? {
  lines[@groups[position].lines[0]].rhyme
}

// What ties a line to others. A chorus's line with no label closes as if it had one of its own.
type Tie = label(Text) | repeat(place_in_chorus: Size)

fn tie_of(line: Line) -> Tie? {
  if line.rhyme is some(label) { :label(label) } else { :repeat(try line.place_in_chorus) }
}

// The groups are in the order of their first lines. A line with no tie has a group to itself.
pub fn group(lines: [Line]) -> Rhymes {
  proved require every line in lines { line.syllables.any(syllable => syllable.is_stressed) }
  claim never panics
  claim result.suit(lines)
  claim if repeat_whole(lines) { result.join_repeats(lines) }
  claim every index, line in lines { result.label_of(result.group_of[index], lines) == line.rhyme }

  sizes = closing_sizes(lines)
  var groups = List<Rhyme>(), group_of = List<Size>(), positions = Map<(Tie, Int), Size>()
  for index, line in lines {
    invariant group_of.size == index

    invariant every key, position in positions {
      position < groups.size
        and groups[position].closing_size == key.1
        and tie_of(lines[groups[position].lines[0]]) == key.0
    }

    invariant every at, position in group_of {
      groups[position].closing_size == sizes[at]
        and lines[groups[position].lines[0]].rhyme == lines[at].rhyme
        and if tie_of(lines[at]) is some(tie) { positions.get((tie, sizes[at])) == position }
    }

    size = sizes[index]
    key = tie_of(line).map(tie => (tie, size))
    if key is some(known) and positions.get(known) is some(position) {
      group_of.push(position)
      groups[position].lines.push(index)
    } else {
      if key is some(new) { positions[new] = groups.size }
      group_of.push(groups.size)
      groups.push(Rhyme { lines: [index], closing_size: size })
    }
  }

  prove every first, line in lines {
    every second, other in lines {
      if repeat_whole(lines) and are_repeats(line, other) {
        line.syllables == other.syllables
          and tie_of(line) == tie_of(other)
          and sizes[first] == sizes[second]
      }
    }
  } by {
    chorus_keeps_its_sizes(lines, first, second)
  }

  Rhymes { groups, group_of }
}

// A label that has taken on a new size. The numbers are of the rhyme's first line and the label's.
pub data NewRhyme { label: Text, line_number: Int, label_line_number: Int }

pub fn NewRhyme.notice(self) -> Text {
  "line {@line_number}: [{@label}] ends differently from line {@label_line_number}, "
    + "so it starts a new rhyme"
}

// Returns each rhyme whose label an earlier rhyme has, in line order.
pub fn new_rhymes(lines: [Line]) -> List<NewRhyme> {
  proved require every line in lines { line.syllables.any(syllable => syllable.is_stressed) }
  claim never panics
  claim every line in lines {
    every other in lines {
      if line.rhyme is some(label) and other.rhyme == label {
        are_rhyming(lines, line, other) or any new in result { new.label == label }
      }
    }
  }

  rhymes = group(lines)
  var found = List<NewRhyme>(), first_numbers = Map<Text, Int>()
  for position, rhyme in rhymes.groups {
    invariant every later in 0..position {
      if rhymes.label_of(later, lines) is some(name) {
        first_numbers.has(name) and every earlier in 0..later {
          rhymes.label_of(earlier, lines) != name or any new in found { new.label == name }
        }
      }
    }

    line = lines[rhyme.lines[0]]
    label = line.rhyme else continue
    if first_numbers.get(label) is some(label_line_number) {
      found.push(NewRhyme { label, line_number: line.number, label_line_number })
    } else {
      first_numbers[label] = line.number
    }
  }

  found
}

// Returns the size of each line's label, or of its own ending if it has no label.
fn closing_sizes(lines: [Line]) -> List<Int> {
  proved require every line in lines { line.syllables.any(syllable => syllable.is_stressed) }
  claim never panics
  claim result.size == lines.size and every index, line in lines {
    has_ending_of(line.syllables, result[index])
      and result[index]
        == if line.rhyme is none { ending_size(line) } else { label_size(lines, line) }
  }

  var shortest = Map<(Int, Text), Int>()
  for index, line in lines {
    // Each size is that of one ending, and no ending so far is shorter.
    invariant every key, least in shortest {
      least >= 1 and any other in lines {
        other.stanza == key.0 and other.rhyme == key.1 and ending_size(other) == least
      }
    }

    invariant every other in lines[..index] {
      if other.rhyme is some(name) {
        shortest.get((other.stanza, name)) is some(least) and least <= ending_size(other)
      }
    }

    label = line.rhyme else continue
    size = last_foot_size(line)
    shortest[(line.stanza, label)] = min(size, shortest.get((line.stanza, label)) else size)
  }

  prove every line in lines {
    if line.rhyme is some(label) {
      shortest.get((line.stanza, label)) == label_size(lines, line)
    }
  }

  lines.map(line => {
    label = line.rhyme else return last_foot_size(line)
    shortest.get((line.stanza, label)) else panic("every label was measured")
  })
}

fn last_foot_size(line: Line) -> Int {
  claim has_ending_of(line.syllables, result) and result == ending_size(line)

  last_stress = line.syllables.find_last_where(syllable => syllable.is_stressed)
    else panic("a line with no stress is unfit")
  line.syllables.size - last_stress
}
