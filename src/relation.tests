import ./spans { span }

// The post has two sentences, and the second begins at word 10.
fn find(subject: Span, relation: Relation, others: [Span]) -> Span? {
  Finder(relation, others).find(subject, Layout { breaks: [10] })
}

test "containment includes equal passages, and overlap needs a shared word" {
  inside = Relation { placement: :inside }
  expect find(span(2, 4), inside, [span(3, 9), span(2, 4), span(0, 3)]) == span(2, 4)
  expect find(span(5, 6), inside, [span(0, 9), span(1, 2), span(3, 4)]) == span(0, 9)
  expect find(span(2, 4), inside, [span(3, 9), span(0, 3)]) is none
  expect find(span(2, 6), Relation { placement: :containing }, [span(2, 7), span(3, 4)])
    == span(3, 4)

  overlapping = Relation { placement: :overlapping }
  expect find(span(2, 4), overlapping, [span(0, 2), span(4, 5)]) is none
  expect find(span(2, 4), overlapping, [span(0, 2), span(3, 5)]) == span(3, 5)
}

test "distance counts the words in between, and the nearest passage is the one found" {
  reach = Reach { max_gap: 2 }
  after = Relation { placement: :after, reach }
  expect find(span(5, 6), after, [span(2, 3)]) == span(2, 3)
  expect find(span(5, 6), after, [span(1, 2), span(6, 7)]) is none
  expect find(span(5, 6), after, [span(2, 3), span(3, 4)]) == span(3, 4)
  expect find(span(5, 6), Relation { placement: :before, reach }, [span(8, 9), span(7, 8)])
    == span(7, 8)

  near = Relation { placement: :near, reach }
  close = each(span(2, 3), span(5, 6), span(8, 9))
  expect find(span(5, 6), near, [span(1, 2), close, span(9, 10)]) == close
  expect find(span(5, 6), near, [span(1, 2), span(9, 10)]) is none
}

test "a sentence break puts even the next word out of reach" {
  after = Relation { placement: :after, reach: Reach { same_sentence: true } }
  expect find(span(10, 11), after, [span(9, 10)]) is none
  expect find(span(9, 10), after, [span(0, 1)]) == span(0, 1)
  expect find(span(11, 12), after, [span(10, 11)]) == span(10, 11)
}
