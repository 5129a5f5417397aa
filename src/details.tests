import ./samples { listing }
import ./sketch { Sketch, listings, partial_questions }

test "a detail is needed just when the model's best manuals depend on it" (drawn: [Sketch?; 4]) {
  sketches = drawn.filter_map(sketch => sketch)
  library = listings(sketches)
  for question in partial_questions {
    expect question.details().needed_in(library) == question.needed_in(sketches)
  }
}

test "a range that lacks only the first or the last value still needs its detail" {
  whole = coverage.everything()
  (area, needed) = each(
    (Coverage { ..whole, made: Span { ..all_dates, from: all_dates.from + 1 } }, Detail.made),
    (Coverage { ..whole, made: Span { ..all_dates, before: all_dates.before - 1 } }, Detail.made),
    (Coverage { ..whole, versions: Span { ..all_versions, from: 1 } }, Detail.version),
    (Coverage { ..whole, versions: Span { from: 0, before: version.limit - 1 } }, Detail.version),
  )

  asked = Details { model: "x1", region: "eu", made: none, version: none }
  expect asked.needed_in([listing("a", area)]) == needed
}
