// The notes, chords and keys that a tune can use.

// A step of the major scale, from do (0) up to la (5). Most nursery tunes keep to these six, and no
// two of them make an interval that's hard to sing.
pub type Degree = Int where 0 <= it <= 5

pub const do: Degree = 0
pub const re: Degree = 1
pub const mi: Degree = 2
pub const fa: Degree = 3
pub const sol: Degree = 4
pub const la: Degree = 5

// The highest note that a tune may use: la, or sol where la would be too high to sing.
pub type Ceiling = Int where 4 <= it <= 5

pub table solfege(degree: Degree) -> Str {
  0 => "do"
  1 => "re"
  2 => "mi"
  3 => "fa"
  4 => "sol"
  5 => "la"
}

table semitones_above_home(degree: Degree) -> Int {
  0 => 0
  1 => 2
  2 => 4
  3 => 5
  4 => 7
  5 => 9
}

pub table Chord | root: Degree | suffix: Str {
  tonic         | do           | ""
  subdominant   | fa           | ""
  dominant      | sol          | "7"
}

pub table Chord.has(self, degree: Degree) -> Bool {
  :tonic       | 0 or 2 or 4 => true
  :subdominant | 0 or 3 or 5 => true
  :dominant    | 1 or 3 or 4 => true
  _            | _           => false
}

// Returns the plainest chord to play under a note.
pub table chord_under(degree: Degree) -> Chord {
  0 or 2 or 4 => :tonic
  3 or 5      => :subdominant
  1           => :dominant
}

// `home` is the home note's MIDI number, where middle C is 60, and `home_step` is how many letters
// it is above that C. A negative number of sharps is a number of flats.
// In G, la would be above a child's range.
pub table Key | home: Int | home_step: Int | sharps: Int | ceiling: Ceiling | note_names: [Str; 6] {
  c           | 60        | 0              | 0           | la               | ["C", "D", "E", "F", "G", "A"]
  d           | 62        | 1              | 2           | la               | ["D", "E", "F♯", "G", "A", "B"]
  eb          | 63        | 2              | -3          | la               | ["E♭", "F", "G", "A♭", "B♭", "C"]
  e           | 64        | 2              | 4           | la               | ["E", "F♯", "G♯", "A", "B", "C♯"]
  f           | 65        | 3              | -1          | la               | ["F", "G", "A", "B♭", "C", "D"]
  g           | 67        | 4              | 1           | sol              | ["G", "A", "B", "C", "D", "E"]
}

pub Key is Shown {
  fn text(self) -> Text { @note_name(do).replace("♭", "b") }
}

pub Key is FromText {
  misfit = "has to be C, D, Eb, E, F or G"

  fn read(text: Str) -> Key? { Key.from_name(text.replace("♭", "b").lower_ascii()) }
}

// Returns a MIDI number.
pub fn Key.pitch(self, degree: Degree) -> Int {
  require degree <= @ceiling

  // Every note is in a child's range, from middle C up to the D a ninth above.
  claim 60 <= result <= 74
  claim (result == @home) == (degree == do)

  @home + semitones_above_home(degree)
}

pub fn Key.note_name(self, degree: Degree) -> Str { @note_names[degree] }

pub fn Key.chord_name(self, chord: Chord) -> Text { "{@note_name(chord.root)}{chord.suffix}" }
