import ./bars
import ./layout
import ./meter { Feel, closings, foot }
import ./samples
import ./verse

fn drawn(line: Str, key: Key, time: Meter) -> Text {
  row = bars.rows(samples.song_in(key, verse.read(line), time))[0]
  draw(layout.staves(row, time.bar, 2000)[0], key, time, true, true).xml()
}

test "the home note is on its line or space, under the right key signature" {
  (key, y, sharps, flats) = each(
    (Key.c, 50, 0, 0),
    (Key.d, 45, 2, 0),
    (Key.eb, 40, 0, 3),
    (Key.e, 40, 4, 0),
    (Key.f, 35, 0, 1),
    (Key.g, 30, 1, 0),
  )
  picture = drawn("*Stop", key, :march)
  (_, some(head)) = picture.cut_text("#hollow") else panic("there's no note")
  expect head.cut('>').0.contains("y='{y}'")
  expect (picture.count("#sharp"), picture.count("#flat")) == (sharps, flats)
}

test "notes and rests have the shapes of their lengths" {
  // A bar's rest, two beamed eighths and a quarter, a dotted quarter and an eighth, two quarters
  // and a half.
  picture = drawn("*Lit-tle and *slow, we *go on *home", :d, :march)
  expect picture.count("#bar_rest") == 1 and picture.count("<path") == 1
  expect (picture.count("#filled"), picture.count("#hollow")) == (7, 1)
  expect (picture.count("#dot"), picture.count("#flag")) == (1, 1)
}

test "a jig's three eighth notes share a beam" {
  picture = drawn("*Hick-o-ry *dick-o-ry *dock", :d, :jig)
  expect (picture.count("<path"), picture.count("#flag")) == (2, 0)
}

test "every length in a foot or a closing can be drawn as one note" {
  time = each(Meter.all)
  for count in 1..=time.pulse {
    for length in foot(time, count, each(Feel.all)) + closings(time, count).flatten() {
      expect note_head(Head { x: 0, y: 0, length }).xml().contains("<use ")
    }
  }
}
