type Count = Int where 1 <= it <= 20

// Each stanza is a list of how many staves its lines have.
fn page_sizes(stanzas: [List<Count>]) -> List<Int> {
  var staves = List<DrawnStaff>(), line = 0
  for stanza, counts in stanzas {
    for count in counts {
      line += 1
      staves.grow_by(count, DrawnStaff { picture: "", width: 0, stanza, line })
    }
  }

  split(staves).map(page => page.size)
}

fn short_lines(stanza_sizes: [Int]) -> List<List<Count>> {
  stanza_sizes.map(size => List<Count>.filled(size, 1))
}

test "a stanza that doesn't fit starts a new page" {
  expect page_sizes(short_lines([4, 4, 6])) == [8, 6]
  expect page_sizes(short_lines([1, 8, 1])) == [1, 8, 1]
}

test "a stanza of more than 8 staves starts a new page, and is split between lines" {
  expect page_sizes(short_lines([2, 10, 2])) == [2, 8, 4]
  expect page_sizes([[3, 3, 3], [5]]) == [6, 8]
  expect page_sizes([[1, 8]]) == [1, 8]
}

test "a line of more than 8 staves starts a new page, and is split" {
  expect page_sizes([[2, 9]]) == [2, 8, 1]
  expect page_sizes([[17, 2], [5]]) == [8, 8, 8]
}

// A slow model, which lays down one staff at a time.
data Filling { sizes: List<Int> = [] }

fn Filling.make_room(edit self, needed: Int) {
  used = @sizes.last() else return @sizes.push(0)
  if used > 0 and used + needed > 8 { @sizes.push(0) }
}

fn filled_in_order(stanzas: [List<Count>]) -> List<Int> {
  var filling = Filling {}
  for counts in stanzas {
    if counts.is_empty() { continue }
    filling.make_room(counts.sum(count => Int(count)))
    for count in counts {
      filling.make_room(count)
      for _ in 0..count {
        filling.make_room(1)
        filling.sizes[filling.sizes.size - 1] += 1
      }
    }
  }

  filling.sizes
}

test "pages are filled in order" (drawn: List<List<Count>>, longest: Count) {
  stanzas = drawn.map(counts => counts.map(count => Count((count - 1) % longest + 1)))
  expect page_sizes(stanzas) == filled_in_order(stanzas)
}
