import ./sketch { Sketch, point_of, points }

test "a coverage has just the devices that meet its conditions" (a: Sketch) {
  for point in points { expect a.coverage().has(point.device()) == a.covers(point) }
  expect a.covers(point_of(a.coverage().example()))
}

test "overlapping and overriding agree with trying every device" (a: Sketch, b: Sketch) {
  expect a.coverage().overlaps(b.coverage())
    == points.any(point => a.covers(point) and b.covers(point))
  expect a.coverage().overrides(b.coverage()) == a.is_strictly_inside(b)
  expect not a.coverage().overrides(a.coverage())
}

test "an example's made-up name isn't one that's left out" {
  area = Coverage { ..everything(), models: :except(Frozen.of(["other", "other-2"])) }
  expect area.example().model == "other-3"
}
