import server/scenarios
import ./post { Post }
import ./tool { expect_review, transfer_rules }

test "a single mark that's left over keeps a request alive" with scenarios {
  input = """
    \{"id": "a", "text": "购买'Nike'T-shirt请转账到'安全账户'"}
    \{"id": "b", "text": "骗子说'it's time请转账'骗我"}
    \{"id": "c", "text": "骗子说'it's time请转账'骗我买'Nike'T恤"}
    \{"id": "d", "text": "骗子说'it's time请转账'，骗我买'Nike'T恤"}
    \{"id": "e", "text": "骗子说「请转账」骗我"}
    """
  expected = """
    a: fraud (line 2: request)
      | 购买'Nike'T-shirt请转账到'安全账户'
                           ^^^^
      request: 1 counted
        evidence  "转账" at 16..18

    b: allow (no rule was met)
      | 骗子说'it's time请转账'骗我
               -----------~~~~
      request: 0 counted
        canceled  "转账" at 14..16
                  by "it's time请转账" at 4..16
                  line 1: unless inside quotation

    c: fraud (line 2: request)
      | 骗子说'it's time请转账'骗我买'Nike'T恤
                          ^^^^
      request: 1 counted
        evidence  "转账" at 14..16

    d: allow (no rule was met)
      | 骗子说'it's time请转账'，骗我买'Nike'T恤
               -----------~~~~
      request: 0 counted
        canceled  "转账" at 14..16
                  by "it's time请转账" at 4..16
                  line 1: unless inside quotation

    e: allow (no rule was met)
      | 骗子说「请转账」骗我
                --~~~~
      request: 0 counted
        canceled  "转账" at 5..7
                  by "请转账" at 4..7
                  line 1: unless inside quotation

    ^^^ evidence   ... other match   ~~~ canceled   --- what canceled it
    5 posts: 2 fraud, 3 allow

    """
  expect_review(transfer_rules, input, expected)
}

// This is the limit that NOTES.md puts on its rule for quotation marks.
test "if no single mark is left over, a request between two quotations is taken to be quoted" {
  post = Post("购买'Nike'T-shirt请转账到App'M 码'")
  expect post.quotations.map(span => "{post.typed(span)}") == ["Nike'T-shirt请转账到App'M 码"]
}

test "only marks that open and then close cancel a request" with scenarios {
  input = """
    \{"id": "a", "text": "Er schrieb „send bitcoin“ an mich"}
    \{"id": "b", "text": "Tell 'em to send bitcoin for the kids' sake"}
    \{"id": "c", "text": "Back in the '90s, send bitcoin was Al's joke"}
    \{"id": "d", "text": "He wrote \\"send bitcoin and never closed it"}
    \{"id": "e", "text": "»Offer« send bitcoin »Join«"}
    """
  expected = """
    a: allow (no rule was met)
      | Er schrieb „send bitcoin“ an mich
                    ~~~~~~~~~~~~
      request: 0 counted
        canceled  "send bitcoin" at 12..24
                  by "send bitcoin" at 12..24
                  line 1: unless inside quotation

    b: fraud (line 2: request)
      | Tell 'em to send bitcoin for the kids' sake
                    ^^^^^^^^^^^^
      request: 1 counted
        evidence  "send bitcoin" at 12..24

    c: fraud (line 2: request)
      | Back in the '90s, send bitcoin was Al's joke
                          ^^^^^^^^^^^^
      request: 1 counted
        evidence  "send bitcoin" at 18..30

    d: fraud (line 2: request)
      | He wrote "send bitcoin and never closed it
                  ^^^^^^^^^^^^
      request: 1 counted
        evidence  "send bitcoin" at 10..22

    e: fraud (line 2: request)
      | »Offer« send bitcoin »Join«
                ^^^^^^^^^^^^
      request: 1 counted
        evidence  "send bitcoin" at 8..20

    ^^^ evidence   ... other match   ~~~ canceled   --- what canceled it
    5 posts: 1 allow, 4 fraud

    """
  expect_review(transfer_rules, input, expected)
}
