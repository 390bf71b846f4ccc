test "water freezes and boils at the same ticks on every scale" {
  (scale, freezing, boiling) = each(
    (Scale.fahrenheit, Degrees(32), Degrees(212)),
    (Scale.reaumur, Degrees(0), Degrees(80)),
    (Scale.kelvin, Degrees.units(273_150_000), Degrees.units(373_150_000)),
  )
  expect scale.ticks(freezing) == Scale.celsius.ticks(0)
  expect scale.ticks(boiling) == Scale.celsius.ticks(100)
}

test "marks and halfway points fall on even ticks" (scale: Scale) {
  expect scale.zero % 2 == 0 and scale.ticks_per_millionth % 4 == 0
}

expect with_places(12, 0) == "12" and with_places(120, 1) == "120.0"
expect with_places(-0.25, 1) == "-0.25"

test "writing a number never changes it" (degrees: Degrees) {
  expect Degrees.read(with_places(degrees, each(0..=6))) == degrees
}
