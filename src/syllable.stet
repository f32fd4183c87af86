// Cuts the words of a line into syllables, and reads their stresses.
import unicode
import ./mistake { Mistake }

// The text is what the sheet shows, so it keeps its punctuation but not its marks.
pub data Syllable { text: Text, is_stressed: Bool, ends_word: Bool }

// Whether a speaker would pause after this syllable.
pub fn Syllable.has_pause(self) -> Bool {
  @text.char_list().last() is some(c) and word_break(c)?.gives_pause == true
}

pub fn read_words(written: Str) -> List<Syllable> {
  // A word processor may swap in its own hyphens.
  plain = written.replace("\u{2010}", "-").replace("\u{2011}", "-")
  var syllables = List<Syllable>(), opening = ""
  for word in unicode.words(plain) {
    if has_sound(word) {
      parts = word.split('-').list()
      for index, part in parts {
        pieces = split_at_punctuation(part)
        for at, piece in pieces {
          ends_word = at < pieces.size - 1 or index == parts.size - 1
          syllables.push(read_syllable(opening + piece, ends_word))
          opening.clear()
        }
      }
    } else if word.has('*') {
      fail Mistake.stray_star
    } else if syllables.is_empty() {
      opening.add("{word} ")  // Punctuation gets no note, so it joins the nearest syllable.
    } else {
      syllables[syllables.size - 1].text.add(" {word}")
    }
  }

  syllables
}

// Punctuation may have no space after it, so "wait...*now" is split into "wait..." and "*now".
fn split_at_punctuation(written: Str) -> List<Str> {
  var pieces = List<Str>(), from = 0, sound_end: Int? = none
  for (at, c) in unicode.char_indices(written) {
    if not is_sung(c) { continue }

    if sound_end is some(gap) and gap < at and word_end(written[gap..at]) is some(size) {
      pieces.push(written[from..gap + size])
      from = gap + size
    }

    sound_end = at + c.utf8_size()
  }

  pieces.push(written[from..])
  pieces
}

// Returns how many bytes of the gap between two letters or digits stay with the word before it, or
// none if the word goes on. It ends after the last mark of the highest rank, so the "¡" of
// "ven,¡ya" leads the next word.
fn word_end(gap: Str) -> Int? {
  var end: Int? = none, top_rank = 0
  for (at, c) in unicode.char_indices(gap) {
    kind = if end is not none and is_modifier(c) {
      WordBreak.symbol
    } else {
      word_break(c) else continue
    }

    if kind.rank >= top_rank {
      end = at + c.utf8_size()
      top_rank = kind.rank
    }
  }

  end
}

// The kinds of marks that end a word. Pausing and rank are separate matters. A speaker pauses at
// "，" just as at ",", but in a run of marks it counts as any symbol does, so "la,👏la" gives the
// emoji to the second word, and "la，👏la" to the first. Raising its rank would change such verses.
table WordBreak | gives_pause: Bool | rank: Int {
  latin_pause   | true              | 2
  connector     | false             | 2
  other_pause   | true              | 1
  symbol        | false             | 1
}

// Apostrophes, quotes and brackets don't end a word, since they can be inside a syllable, as in
// "we'll" and "toy(s)".
fn word_break(c: Char) -> WordBreak? {
  match c {
    ',' | ';' | ':' | '.' | '!' | '?' | '–' | '—' | '…' => :latin_pause
    '，' | '、' | '。' | '！' | '？' | '；' | '：' => :other_pause
    '\u{060c}' | '\u{061b}' | '\u{061f}' => :other_pause  // Arabic's , ; and ?
    '/' | '&' | '+' | '−' | '·' => :connector
    _ if c == '*' or not unicode.is_punctuation_or_symbol(c) or is_quote_or_bracket(c) => none
    _ if unicode.category(c) == :dash_punctuation => :connector
    else => :symbol
  }
}

fn is_quote_or_bracket(c: Char) -> Bool {
  match c {
    '\'' | '"' | '＇' | '\u{ff02}' | '՚' | '❛'..='❠' | '🙶'..='🙸' => true
    '`' | '´' | '′' | '׳' | '\u{05f4}' => true  // These are typed for apostrophes and quotes.
    else => {
      kind = unicode.category(c)
      kind is :open_punctuation | :close_punctuation | :initial_punctuation | :final_punctuation
    }
  }
}

// These belong to the symbol before them, as an emoji's variation selector and a flag's tags do.
fn is_modifier(c: Char) -> Bool {
  unicode.category(c) is :nonspacing_mark | :enclosing_mark or c is '\u{e0020}'..='\u{e007f}'
}

fn read_syllable(written: Str, ends_word: Bool) -> Syllable {
  // A star after a letter most likely means that a hyphen was forgotten or misplaced, unless it's
  // the second of a pair, as in "*please*".
  pieces = written.split('*').list()
  is_stressed = pieces.size > 1
  match pieces.count(piece => has_sound(piece)) {
    0 => fail Mistake.stray_hyphen
    1 if is_stressed and has_sound(pieces[0]) => fail Mistake.stray_star
    1 => Syllable { text: written.replace("*", ""), is_stressed, ends_word }
    else => fail Mistake.stray_star
  }
}

pub fn is_sung(c: Char) -> Bool { unicode.is_letter(c) or unicode.is_digit(c) }

fn has_sound(text: Str) -> Bool { text.char_list().any(is_sung) }
