fn span(start: Size, end: Size) -> Span { Span { start, end } }

const inside = Relation { placement: :inside }
const just_after = Relation { placement: :after, reach: Reach { max_gap: 0 } }

test "a passage that's found twice is there once" {
  both = Matches.of([span(4, 6), span(0, 1)]).union(Matches.of([span(4, 6), span(4, 5)]))
  expect both.alive() == [span(0, 1), span(4, 5), span(4, 6)]
}

test "an exception cancels only what it covers, and says why" {
  found = Matches.of([span(1, 2), span(2, 5), span(7, 8)])
  cause = Cause { exception: 9, target: span(1, 2), by: span(0, 4) }
  expect found.unless(inside, Matches.of([span(0, 4)]), [], 9).all
    == [Match { span: span(1, 2), cause }, Match { span: span(2, 5) }, Match { span: span(7, 8) }]
}

test "a passage that's canceled on one route stays alive by another" {
  found = Matches.of([span(1, 2)])
  canceled = found.unless(inside, found, [], 0)
  expect canceled.alive().is_empty()
  expect canceled.union(found).all == found.all and found.union(canceled).all == found.all
}

test "a canceled passage cancels nothing" {
  denial = Matches.of([span(0, 1)])
  quoted_denial = denial.unless(inside, denial, [], 0)
  found = Matches.of([span(1, 2)])
  expect found.unless(just_after, denial, [], 1).alive().is_empty()
  expect found.unless(just_after, quoted_denial, [], 1).all == found.all
}
