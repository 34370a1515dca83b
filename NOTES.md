# Notes

## Open questions
- **Do overlapping passages count separately?** The spec says that a passage found by two routes
  counts once. "Buy and send a gift card" is one request, though a rule can find it as two passages
  that share their ending. So a threshold counts the most passages that share no word.
- **Which queue wins when several rules are met?** The spec doesn't say. The first in the file does.

## Rules that must always hold
1. An exception cancels the passages that it covers, and leaves every other match in the post alive.
2. A canceled match is shown with its cause, and never counts toward a queue.
3. A highlight points to the exact characters that the author typed, however they were spelled.
4. A passage that's found by two routes counts once toward a threshold.
5. A post goes to the first queue whose thresholds it meets.
6. A comparison of two policies lists every post whose queue changed, and no other.
