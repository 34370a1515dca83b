import server/scenarios
import ./tool { expect_review }

test "a list's number is left out before an address, and kept inside an item" with scenarios {
  source = """
    let item = email or link or amount or handle
    queue seen when item
    otherwise allow
    """
  input = """
    \{"id": "a", "text": "Pay $⑤k now"}
    \{"id": "b", "text": "①www.a.test ②jo@a.test"}
    \{"id": "c", "text": "Ask @①joe"}
    \{"id": "d", "text": "See https://①a.test/②b"}
    """
  expected = """
    a: seen (line 2: item)
      | Pay $⑤k now
            ^^^
      item: 1 counted
        evidence  "$⑤k" at 4..7

    b: seen (line 2: item)
      | ①www.a.test ②jo@a.test
         ^^^^^^^^^^  ^^^^^^^^^
      item: 2 counted
        evidence  "www.a.test" at 1..11
        evidence  "jo@a.test" at 13..22

    c: seen (line 2: item)
      | Ask @①joe
            ^^^^^
      item: 1 counted
        evidence  "@①joe" at 4..9

    d: seen (line 2: item)
      | See https://①a.test/②b
            ^^^^^^^^^^^^^^^^^^
      item: 1 counted
        evidence  "https://①a.test/②b" at 4..22

    ^^^ evidence   ... other match   ~~~ canceled   --- what canceled it
    4 posts: 4 seen

    """
  expect_review(source, input, expected)
}
