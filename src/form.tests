import ./verse

fn parts_of(stanza_sizes: [Int]) -> Text {
  text = stanza_sizes.map(size => "*la\n".repeat(size)).join("\n")
  parts(verse.read(text).lines).map(part => "{part.role.name[..1]}{part.turn}").join(" ")
}

test "questions and answers take turns, and each stanza starts afresh" {
  expect parts_of([4, 2]) == "q0 a1 q2 a3 q0 a1"
}

test "a stanza with an odd number of lines still ends with an answer" {
  expect parts_of([1]) == "a1"
  expect parts_of([3, 1]) == "q0 q0 a1 a1"
  expect parts_of([5]) == "q0 a1 q2 q2 a3"
}
