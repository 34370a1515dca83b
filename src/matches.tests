import ./spans { span }

const inside = Relation { placement: :inside }
const just_after = Relation { placement: :after, reach: Reach { max_gap: 0 } }

test "a passage that's found twice is there once" {
  both = Matches.of([span(4, 6), span(0, 1)]).union(Matches.of([span(4, 6), span(4, 5)]))
  expect both.alive() == [span(0, 1), span(4, 5), span(4, 6)]
}

test "an exception cancels only what it covers, and says why" {
  found = Matches.of([span(1, 2), span(2, 5), span(7, 8)])
  cause = Cause { exception: 9, target: span(1, 2), by: span(0, 4) }
  expect found.unless(inside, Matches.of([span(0, 4)]), Layout {}, 9).all
    == [Match { span: span(1, 2), cause }, Match { span: span(2, 5) }, Match { span: span(7, 8) }]
}

test "a passage that's canceled on one route stays alive by another" {
  found = Matches.of([span(1, 2)])
  canceled = found.unless(inside, found, Layout {}, 0)
  expect canceled.alive().is_empty()
  expect canceled.union(found).all == found.all and found.union(canceled).all == found.all
}

test "a canceled passage cancels nothing" {
  denial = Matches.of([span(0, 1)])
  quoted_denial = denial.unless(inside, denial, Layout {}, 0)
  found = Matches.of([span(1, 2)])
  expect found.unless(just_after, denial, Layout {}, 1).alive().is_empty()
  expect found.unless(just_after, quoted_denial, Layout {}, 1).all == found.all
}

test "a filter keeps a match whose partner was canceled, as canceled" {
  context =
    Matches.of([span(0, 1), span(4, 5)]).unless(inside, Matches.of([span(0, 2)]), Layout {}, 3)
  cause = Cause { exception: 3, target: span(0, 1), by: span(0, 2) }
  expect Matches.of([span(1, 2), span(3, 4), span(5, 6)])
      .keeping(just_after, context, Layout {}).all
    == [Match { span: span(1, 2), cause }, Match { span: span(5, 6) }]
}

test "a join has every pair that's in order and in reach" {
  first = Matches.of([span(0, 1), span(1, 2), span(8, 9)])
  second = Matches.of([span(1, 2), span(3, 5), span(4, 5), span(5, 6)])
  expect first.then(second, Reach { max_gap: 2 }, Layout {}).alive()
    == [span(0, 2), span(0, 5), span(1, 5)]
  expect first.then(second, Reach { max_gap: 2, same_sentence: true }, Layout { breaks: [3] })
      .alive()
    == [span(0, 2)]
}

test "a join is canceled with either of its parts" {
  both = Matches.of([span(0, 1), span(1, 2), span(2, 3), span(3, 4)])
    .unless(inside, Matches.of([span(1, 2)]), Layout {}, 0)
  cause = Cause { exception: 0, target: span(1, 2), by: span(1, 2) }
  expect both.then(both, Reach { max_gap: 0 }, Layout {}).all == [
    Match { span: span(0, 2), cause },
    Match { span: span(1, 3), cause },
    Match { span: span(2, 4) },
  ]
}
