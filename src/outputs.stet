// Names the files that a song is saved in, and finds the pages that an earlier version left.

pub type Outputs {
  pub readonly folder: Path,
  name: Text,
  pub readonly sound: Path,
  pub readonly sheet: Path,
  pub readonly pages: List<Path>,
}

pub fn Outputs.new(folder: Path, name: Str, page_count: Size) -> Outputs {
  Outputs {
    folder,
    name,
    sound: "{folder}/{name}.wav",
    sheet: "{folder}/{name}.svg",
    pages: List<Path>.filled_by(page_count, index => "{folder}/{page_name(name, "{index + 1}")}"),
  }
}

// Returns "cleanup" for "rhymes/cleanup.txt".
pub fn stem(path: Str) -> Str {
  name = path.cut_last('/').1 else path
  (before, extension) = name.cut_last('.')
  if extension is none or before.is_empty() { name } else { before }
}

fn page_name(name: Str, digits: Str) -> Text { "{name}-page-{digits}.svg" }

// They're in the order that they're saved.
pub fn Outputs.paths(self) -> List<Path> { [@sound, @sheet] + @pages }

pub fn Outputs.saved_message(self) -> Text {
  (sound, sheet) = (@sound.display(), @sheet.display())
  [first, .., last] = @pages else return "Saved {sound} and {sheet}"
  "Saved {sound}, {sheet} and {first.display()} to {last.display()}"
}

// Given the names in the folder, returns the paths of those that are named like this song's pages
// but aren't among them, in order of their numbers.
pub fn Outputs.old_pages(self, listed: [Text]) -> List<Text> {
  current = Set.of(@pages.map(path => path.display()))
  var found = List<(PageOrder, Text)>()
  for file in listed {
    order = page_order(file, @name) else continue
    path: Path = "{@folder}/{file}"
    if not current.has(path.display()) { found.push((order, path.display())) }
  }

  found.sorted().map(((_, path)) => path)
}

// A number's length and digits, which sort as the number does even if it's too large for an Int.
type PageOrder = (Int, Text)

// Returns none unless the file is a page of a song with this name.
fn page_order(file: Str, name: Str) -> PageOrder? {
  digits = try stem(file).cut_last('-').1
  if digits.is_empty() or not digits.bytes.all(byte => byte.is_digit()) { return none }
  if file != page_name(name, digits) { return none }

  number = digits.trim_start_chars("0")
  (number.size, copy number)
}
