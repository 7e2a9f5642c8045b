# Notes

## Rules that must always hold
1. Every line fills the frame's width, unless its size limit stops it, and then it's at that limit and marked as limited. No line sticks out, and no word is ever set larger than its own limit.
2. All my words are there, once each and in order.
3. A phrase that I protect is never broken.
4. No arrangement is taller than the frame. However it's widened and placed, no line's top or bottom is outside the frame, even by rounding. The words themselves stay inside it, and one line's words don't overlap another's.
5. No two arrangements have the same breaks, every score is a number, and the better one comes first.
6. I'm only told that my text doesn't fit if there's no way to fit it, and what I'm told is true.
7. Any request that I can make gets an answer or a refusal, and never a panic. Nor does making a word from unchecked measurements with `Word.from_measurements` ever stop my program.
8. An arrangement's gaps are equal, and between my gap and my largest gap. If it has two lines or more and they're below the largest gap that I gave, it reaches the frame's height, to within a part in a billion.
9. In every arrangement that I get, a word that I said starts a new line is the first on its line. Asking for that never changes the score of an arrangement that already breaks there.
10. On real headlines, giving a word more weight spoils at most one first choice in a hundred. README.md says what spoiled means.
11. Raising the height weight above the default never gives me a first choice that scores worse than the default's would at my height weight, to within rounding. Above 20, the same goes for the first choice at 20.

## Other rules
- Giving a word less weight also spoils at most one first choice in a hundred. Here that means that the largest other word is smaller, the light word is no smaller relative to it, and the block is shorter.
- Phrases that share a word are kept on one line together. A phrase of one word or none changes nothing, unless it's past the end of the text.
- A text with no words has one arrangement, with no lines, a height of 0 and the ordinary gap, wherever it's placed.
- A line that reaches the full width exactly at its size limit isn't marked, and one that does so at `min_scale` is allowed. That goes by its width times the scale in floating point, where 1.1 × 30 is 33 but 1.1 × 50 is just over 55.
- The space after a line's last word doesn't count toward its width, and the space after the text's last word changes nothing at all.
- A word's own limit may equal `min_scale`, and may be above the block's `max_scale`, where it changes nothing.
- When the demo refuses a new line inside a phrase, it quotes the first such word as it was typed.
- In the demo, the slash has to be a word's very first character, so `*/Stephen` and `//Stephen` are refused, and so is a slash by itself.
- In the demo, a star between two digits of a size is refused as it is in the word itself, so `Great@9*2` is.
- Where rounding would take a widened or placed block past the frame's bottom, it stops a hair short instead. A block that widening takes to the frame's height starts at 0 wherever it's placed, and pays nothing in its score for that hair.
- The same request always gets the same answer, but arrangements with equal scores come in no promised order.
