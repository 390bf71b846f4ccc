part of evidence

proof fn multiple_of_multiple(part: Int, whole: Int, times: Int) {
  require part > 0, whole % part == 0
  claim (whole * times) % part == 0

  prove whole * times == (whole / part * times) * part
}

proof fn longer_pattern_repeats(steps: [Step], length: Int, cycle: Int, shared: Int, longer: Int) {
  require repeats_after(steps, length), cycle > 0, shared > 0
  require length % shared == 0, cycle % shared == 0, longer == length / shared * cycle
  claim repeats_after(steps, longer) and longer % cycle == 0

  prove longer == length * (cycle / shared)
  prove every step in steps { longer % cycle_of(step) == 0 } by {
    multiple_of_multiple(cycle_of(step), length, cycle / shared)
  }
}

// The finer step of these two pairs leaves no mark unreached, and makes a pattern of 5 °C.
proof fn finer_step_changes_nothing(fine: Step, coarse: Step, spread: Int) {
  require (fine == nearest(1, :fahrenheit) and coarse == nearest(1, :celsius))
    or (fine == nearest(0.5, :celsius) and coarse == nearest(1, :fahrenheit))

  spec direct = History { observed: coarse }
  spec converted = History { observed: fine, later: [coarse] }
  claim must_tie(direct, converted, spread)

  prove every temperature: Int {
    archived(direct, temperature) == rounded(coarse, temperature)
  }

  prove every temperature: Int {
    archived(converted, temperature) == rounded(coarse, rounded(fine, temperature))
  }

  prove every value: Int {
    if produces(direct, value) { produces(converted, value) }
  } by {
    histories.values_are_marks(direct, value)
    prove archived(converted, value) == value
  }

  prove every value: Int {
    if produces(converted, value) { produces(direct, value) }
  } by {
    histories.values_are_marks(converted, value)
    prove archived(direct, value) == value
  }

  prove is_coarsest(coarse.pitch(), direct) and is_coarsest(coarse.pitch(), converted)
  prove every length: Int {
    if repeats_after(converted.steps(), length) { length > Scale.celsius.ticks(1) }
  } by {
    prove converted.steps()[0] == fine and converted.steps()[1] == coarse
    prove length % fine.pitch() == 0 and length % coarse.pitch() == 0
  }
}
