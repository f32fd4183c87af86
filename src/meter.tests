import ./verse

fn misfit_of(meter: Meter, line: Str) -> Misfit? {
  meter.misfit(verse.read(line).lines[0].syllables)
}

test "a bar is as long as its signature says, and holds whole pulses and beats" {
  meter = each(Meter.all)
  expect meter.bar * meter.bottom == 8 * meter.top
  expect meter.bar % meter.pulse == 0 and meter.pulse % meter.beat == 0
}

test "every foot fills a pulse, with a note for each syllable" {
  meter = each(Meter.all)
  for count in 1..=meter.pulse {
    lengths = foot(meter, count, each(Feel.all))
    expect lengths.size == count and lengths.sum(length => Int(length)) == meter.pulse
  }
}

test "closings get shorter, from at most a bar to at most a pulse" {
  meter = each(Meter.all)
  for count in 1..=meter.pulse {
    expect closings(meter, count).all(lengths => lengths.size == count)
    totals = closings(meter, count).map(lengths => lengths.sum(length => Int(length)))
    expect totals.reversed().is_sorted()
    expect totals[0] <= meter.bar and totals[totals.size - 1] <= meter.pulse
  }
}

test "a line needs from one to eight stresses" {
  meter = each(Meter.all)
  expect misfit_of(meter, "tip-toe") == :no_stress
  expect misfit_of(meter, "*go ".repeat(each(1, 8))) is none
  expect misfit_of(meter, "*go ".repeat(9)) == :too_many_stresses(9)
}

test "unstressed syllables have to fit between strong beats, wherever they are in the line" {
  (meter, most) = each((Meter.jig, 2), (Meter.march, 3), (Meter.waltz, 5))
  run = "la ".repeat(most)
  expect misfit_of(meter, "{run}*go {run}*go {run}") is none
  expect misfit_of(meter, "{run}la *go") == :unstressed_run(0, most + 1)
  expect misfit_of(meter, "*go {run}la *go") == :unstressed_run(1, most + 2)
  expect misfit_of(meter, "*go *go {run}la") == :unstressed_run(2, most + 3)
}
