type Near = Int where 0 <= it <= 12

test "the covered days are those that a span has" (
  ends: List<(Near, Near?)>,
  first: Near,
  last: Near,
) {
  spans = ends.map(((from, to)) => Span { first: from, last: to.map(day => Day(day)) })
  covered = covered_by(spans, first, last)
  for day in -1..=13 {
    expect covered.has(day) == (first <= day <= last and spans.any(span => span.has(day)))
  }
}
