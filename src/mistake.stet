// What can be wrong with a line of a verse, and what to tell the user.

pub table Mistake | message: Str {
  control_char    | "it has a control character"
  stray_hyphen    | "a hyphen needs a syllable on each side, as in a-*way"
  stray_star      | "a star goes just before its syllable, as in a-*way"
  stray_bracket   | "a rhyme's label is one word in brackets at the end of the line, as in [A]"
  nothing_to_sing | "it has no syllables"
  crowded_mark    | "Chorus: goes on a line of its own, with the words under it"
  empty_chorus    | "the chorus has no lines. Put them right under this one"
  second_chorus   | "the chorus already has its lines. To sing it again, leave a blank line after this one"
  too_many_marks  | "the chorus can be sung at most 100 times"
}
