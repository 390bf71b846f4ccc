part of evidence

// The finer step of these two pairs leaves no mark unreached, and makes a pattern of 5 °C.
proof fn finer_step_changes_nothing(fine: Step, coarse: Step, spread: Int) {
  require (fine == nearest(1, :fahrenheit) and coarse == nearest(1, :celsius))
    or (fine == nearest(0.5, :celsius) and coarse == nearest(1, :fahrenheit))

  spec direct = History { observed: coarse }
  spec converted = History { observed: fine, later: [:round(coarse)] }
  claim must_tie(direct, converted, spread)

  prove every temperature: Int {
    archived(direct, temperature) == rounded(coarse, temperature)
  }

  prove every temperature: Int {
    archived(converted, temperature) == rounded(coarse, rounded(fine, temperature))
  }

  prove every value: Int {
    if produces(direct, value) { produces(converted, value) }
  } by {
    histories.values_are_marks(direct, value)
    prove archived(converted, value) == value
  }

  prove every value: Int {
    if produces(converted, value) { produces(direct, value) }
  }

  prove is_coarsest(coarse.pitch(), direct) and is_coarsest(coarse.pitch(), converted)
  prove every length: Int {
    if repeats_after(converted.steps(), length) { length > Scale.celsius.ticks(1) }
  } by {
    prove converted.steps()[0] == fine and converted.steps()[1] == coarse
    prove length % fine.pitch() == 0 and length % coarse.pitch() == 0
  }
}
