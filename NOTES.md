# Notes

## Open questions about the spec
- **What does a weight mean?** It's taken as a relative size: a word of weight 3 would ideally be three times as large as a word of weight 1.
- **What is a line's "size limit"?** It's taken as a largest scale, which the caller chooses for the whole block. There's also a smallest scale, but a line that it stopped would stick out of the frame, so such a line is never used.
- **Should a block that comes up short be stretched?** It isn't. The gaps between lines stay as the caller gave them, and the caller places the block in what's left of the frame.

## Rules that must always hold
1. Every line fills the frame's width, unless its size limit stops it, and then it's marked. No line sticks out.
2. All my words are there, once each and in order.
3. A phrase that I protect is never broken.
4. No arrangement is taller than the frame, and its lines don't overlap.
5. No two arrangements have the same breaks, and the better one comes first.
6. I'm only told that my text doesn't fit if there's no way to fit it.
