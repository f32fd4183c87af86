// What the steps of `read` promise one another.
part of verse

// Each line of the chorus is in a stanza that has all of the chorus, and nothing else.
spec fn sing_just(lines: [Line], chorus: [Line]) -> Bool {
  every index, line in lines {
    if line.place_in_chorus is some(place) {
      from = index - place
      place < chorus.size and 0 <= from <= lines.size - chorus.size and every at, other in lines {
        if from <= at < from + chorus.size {
          other == Line { ..chorus[at - from], stanza: line.stanza, place_in_chorus: at - from }
        } else {
          other.stanza != line.stanza
        }
      }
    }
  }
}

spec fn Draft.is_between_stanzas(self) -> Bool {
  every line in @lines { line.stanza < @stanza }
}

spec fn Draft.is_in_order(self) -> Bool {
  sing_just(@lines, @chorus)
    and @mark_count >= 0
    and (@is_between_stanzas() or (@mark is none and @lines.last()?.stanza == @stanza))
    and every line in @lines {
      line.stanza <= @stanza
        and if line.place_in_chorus is not none {
          line.stanza < @stanza and @mark_count > if @mark is none { 0 } else { 1 }
        }
    }
    and (@mark is none or @mark_count > 0)
}
