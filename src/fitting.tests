import ./verse

fn chosen(text: Str, wanted: Meter? = none) -> Meter {
  best_rhythm(verse.read(text).lines, wanted).meter
}

fn complaints(text: Str, wanted: Meter? = none) -> List<Text> {
  lines = verse.read(text).lines
  _ = best_rhythm(lines, wanted) catch unfit { return unfit.explanations() }
  []
}

test "the meter follows the way that the verse walks" {
  expect chosen("*Twin-kle *twin-kle *lit-tle *star") == :march
  expect chosen("*Hick-o-ry *dick-o-ry *dock\nThe *mouse ran *up the *clock") == :jig
  expect chosen("We *pick up the *blocks and we *put them a-*way\nand we *sing") == :waltz
}

test "short lines with pickups don't turn a jig into a march" {
  expect chosen("""
    *Hick-o-ry *dick-o-ry *dock, [A]
    The *mouse ran *up the *clock. [A]
    The *clock struck *one, [B]
    The *mouse ran *down, [B]
    *Hick-o-ry *dick-o-ry *dock. [A]
    """)
    == :jig
}

test "a meter that's asked for is used" {
  wanted = each(Meter.all)
  expect chosen("*Twin-kle *twin-kle *lit-tle *star", wanted) == wanted
}

test "a meter is passed over if one line doesn't fit it" {
  expect chosen("*Hick-o-ry *dick-o-ry *dock\n*Ev-ery-bod-y *knock") == :waltz
  expect chosen("*Twin-kle *twin-kle *star\n*Ev-ery-bod-y *knock") == :march
  expect chosen("*Twin-kle *twin-kle *star\n*Ev-ery-bod-y in the *car") == :waltz
}

test "every unfit line is reported, with a way to mend it" {
  text = "tip-toe\n*fine\n{"*go ".repeat(9)}\n*Ev-ery-bod-y in the big *room"
  expect complaints(text) == [
    "line 1 is unfit: it has no stress. Put a star before each stressed syllable, as in a-*way",
    "line 3 is unfit: it has 9 stresses, and one breath holds 8. Split it into shorter lines",
    "line 4 is unfit: \"ery-bod-y in the big\" is 6 unstressed syllables in a row, and 3/4 time has "
      + "room for 5. Stress one of them",
  ]
}

test "a line is unfit for the meter that's asked for, even if another would do" {
  expect complaints("*Ev-ery-bod-y *knock", Meter.jig) == [
    "line 1 is unfit: \"ery-bod-y\" is 3 unstressed syllables in a row, and 6/8 time has room for 2. "
      + "Stress one of them",
  ]
}

test "an unfit line in the chorus is reported once, where it's written" {
  expect complaints("la\nChorus:\nla\n*go\nla\nChorus:\n\nla\nChorus:")
      .map(sentence => copy sentence.cut(':').0)
    == ["line 1 is unfit", "line 3 is unfit", "line 5 is unfit", "line 8 is unfit"]
}
