// Why a stanza and its copy have the same parts.
part of form

spec fn position_of(lines: [Line], index: Int) -> Int {
  claim 0 <= result <= max(index, 0)

  if 0 < index < lines.size and lines[index - 1].stanza == lines[index].stanza {
    position_of(lines, index - 1) + 1
  } else {
    0
  }
}

spec fn part_of(lines: [Line], index: Int) -> Part {
  part_at(lines, index, position_of(lines, index))
}

proof fn copies_have_one_part(lines: [Line], first: Size, second: Size) {
  require lines.size <= 1 << 48, first < lines.size, second < lines.size
  require is_copied(lines, first, second), is_copied(lines, second, first)
  claim position_of(lines, first) == position_of(lines, second)
  claim part_of(lines, first) == part_of(lines, second)
  claim if position_of(lines, first) > 0 { part_of(lines, first - 1) == part_of(lines, second - 1) }

  if position_of(lines, first) > 0 { copies_have_one_part(lines, first - 1, second - 1) }
}

proof fn repeats_have_one_part(lines: [Line], assigned: [Part]) {
  require lines.size <= 1 << 48, assigned.size == lines.size
  require every at, part in assigned { part == part_of(lines, at) }
  claim if repeat_whole(lines) { repeat_chorus_parts(assigned, lines) }

  prove every first, line in lines {
    every second, other in lines {
      if repeat_whole(lines) and are_repeats(line, other) {
        assigned[first] == assigned[second]
          and role_before(assigned, first) == role_before(assigned, second)
      }
    }
  } by {
    copies_have_one_part(lines, first, second)
  }
}
