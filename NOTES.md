# Notes

## Open questions about the spec
- **What does a weight mean?** It's taken as a relative size: a word of weight 3 would ideally be three times as large as a word of weight 1.
- **What is a line's "size limit"?** It's taken as a largest scale, which the caller chooses for the whole block. There's also a smallest scale, but a line that it stopped would stick out of the frame, so such a line is never used.
- **Should a block that comes up short be stretched?** It isn't. The gaps between lines stay as the caller gave them, and the caller places the block in what's left of the frame.
- **How short is a "short text"?** There's no limit on its length, on `count` or on `breadth`, so a caller who asks for millions of arrangements runs out of memory. The alternative is a limit, with a refusal of its own.
- **Does a long text have to get its very best arrangement?** It's only promised up to 10 words. README.md says how often longer ones miss it. The alternative is a broader search by default, which is slower in proportion.

## Rules that must always hold
1. Every line fills the frame's width, unless its size limit stops it, and then it's marked. No line sticks out.
2. All my words are there, once each and in order.
3. A phrase that I protect is never broken.
4. No arrangement is taller than the frame. The words themselves stay inside it, and one line's words don't overlap another's.
5. No two arrangements have the same breaks, every score is a number, and the better one comes first.
6. I'm only told that my text doesn't fit if there's no way to fit it, and what I'm told is true.
7. Any request that I can make gets an answer or a refusal, and never a panic.

## Other rules
- Phrases that share a word are kept on one line together. A phrase of one word or none changes nothing, unless it's past the end of the text.
- A text with no words has one arrangement, with no lines and a height of 0.
- A line that reaches the full width exactly at `max_scale` isn't marked, and one that does so at `min_scale` is allowed. That goes by its width times the scale in floating point, where 1.1 × 30 is 33 but 1.1 × 50 is just over 55.
- The space after a line's last word doesn't count toward its width, and the space after the text's last word changes nothing at all. A word's width is taken as given, so its side bearings do.
- A word has to have some width and some height, but its ascent or its descent may be negative.
- If several things are wrong, `phrase_past_end` comes before `too_wide`, and that before `too_tall`.
- The same request always gets the same answer, but arrangements with equal scores come in no promised order.
