// Decides which staves go on which printed page.
import markup

// A staff's picture, and the numbers of the stanza and the line that it belongs to.
pub data DrawnStaff { picture: Html, width: Int, stanza: Int, line: Int }

pub const max_staves = 8

pub fn split(staves: [DrawnStaff]) -> List<List<DrawnStaff>> {
  claim never panics
  claim terminates

  // The pages hold every staff exactly once, in order.
  claim result.flat_map(page => page) == staves
  claim every page in result { 1 <= page.size <= 8 }

  var pages = List<List<DrawnStaff>>(), from = 0
  while from < staves.size {
    to = from + first_page_size(staves[from..])
    pages.push(copy staves[from..to])
    from = to
  }

  pages
}

// A page ends with the last stanza that fits, or else the last line, or else when it's full.
fn first_page_size(staves: [DrawnStaff]) -> Int {
  if staves.size <= max_staves { return staves.size }

  left_over = staves[max_staves]
  fitting = staves[..max_staves]
  last = fitting.find_last_where(staff => staff.stanza != left_over.stanza)
    else fitting.find_last_where(staff => staff.line != left_over.line)
    else max_staves - 1
  last + 1
}
