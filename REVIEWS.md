# Reviews

## 2027-01-09, at aa75295
I found one bug, in the ranking. Nothing that I tried broke a rule in NOTES.md.

### Bug: giving a word more weight can shrink it, and leave most of the frame empty
**Input.** LOVE IS ALL, in a frame 400 wide and 200 high, with `gap: 10.0` and the other options at their defaults. The widths are 2.9, 1.1 and 2.0, and each word has space 0.35, ascent 0.73 and descent 0. IS and ALL have weight 1. Two arrangements fit:

| Arrangement | LOVE's scale | The others' scale | Height | Score if LOVE's weight is 1 | If it's 10 |
|-|-|-|-|-|-|
| LOVE over IS ALL | 137.9 | 115.9 | 195.3 | **0.064** | 3.326 |
| LOVE IS ALL on one line | 59.7 | 59.7 | 43.6 | 2.103 | **3.108** |

**The right answer.** With LOVE at weight 10, LOVE over IS ALL comes first. SPEC.md asks for "important words large and the whole block a requested height", and it's better at both: LOVE is over twice as large, it's the largest word, and the block fills 98% of the height. Nothing that the caller asked for is given up.

**What it did.** At weight 9, 10 or 20, the single line comes first. LOVE is no larger than the other words, and the block fills 22% of the height. At weight 1, 3 or 8, the order is right. The scores do follow README.md's formula, so a test against that formula won't show this.

The demo shows it too, and a weight of 4 can be enough:

    tmp/demo 'Love********* is all' --height 200   # one line at size 59; with no stars, LOVE is 136
    tmp/demo 'We want** you' --height 400          # WE / WANT / YOU, with WANT at 118, fills the frame
    tmp/demo 'We want*** you' --height 400         # WE WANT / YOU, with WANT at 72, fills 55% of it

**How often.** I took 36 real headlines, and weighted each word in turn in four frames, which makes 496 cases. I counted those whose first choice was worse in all three ways than with no weight: the word was smaller, it was no larger relative to the largest other word, and the block was shorter. There were none at weight 2 or 3, 1 at weight 4, 4 at weight 10, 23 at weight 20 and 85 at weight 100.

### Known gaps, for the owner to decide
README.md or NOTES.md names each of these.
- **A long text can miss its best arrangement, with no warning.** At the default `height_weight` that's rare and small: 3 of 1,200 texts of 50 words with new lines and a `max_gap`, by at most 0.3% of the score. At 20, which README.md suggests, 16 of 30 texts of 100 words missed, by up to 10%. At 1,000, so did 3 of 100 texts of just 20 words, by up to 27%.
- **A huge `count` or `breadth` can use up the caller's memory, and isn't refused.** In a tall frame, asking for every arrangement of 18 words took 366 MB. A `breadth` of a billion took 3.2 GB for 22 words, and that doubles with each word.
- **Making a blank `Word` panics.** A caller who measures ink, as README.md advises, gets a height of 0 for a word that has none, such as a lone no-break space. It has to check `ascent + descent` itself.
- **The demo drops a `*` from inside a word,** so `f*ck` is drawn as FCK. It reads `Doors@7` as DOORS at size 7. Neither mark can be escaped.

### What I tried
- 20,000 random requests of up to 10 words, against my own model that tries every set of breaks. They mixed phrases, new lines, limits, widening, placing, tied words, numbers near both ends of their ranges, and frames cut to an arrangement's exact height. The scores, the number of arrangements and the heights that `too_tall` names all agreed.
- About 6,600 texts of 12 to 50 words, against a search of breadth 8,000, with tight frames, equal-width letters and very large `max_gap`. None missed its first choice at the default `height_weight`, and two of 50 words did at 20.
- Grids of equal words, whose answer is known. Texts of up to 80 words with a `count` of a billion, at just the height that `too_tall` names and at the next number below it. All were right, and quick.
- Blocks of 20,000 lines, which is past what's proved about widening and placing. They were still within a part in a billion. 100,000 lines didn't panic. The times in README.md hold.
- README.md's three examples, from another project, and the demo with empty text, stray marks, odd spaces, bad bytes and bad heights. I read the demo's SVG as text, and didn't see it drawn.

## 2027-01-09, at 99e91a8
I found no new bug. The one above is still there, and one of the known gaps is much worse than its figures above suggest. Words here are measured by demo/font.stet, the frame is 400 wide, the gap is 10, and other options are at their defaults.

### Another way to meet the bug above
Lowering a small word's weight can empty the frame too, so a cure should be tried on that. At height 200, THE GREAT GATSBY comes back as THE GREAT over GATSBY, which fills 63%. With THE at weight 0.01, the first choice is one line at size 36 that fills 14%. That takes an extreme weight: at 0.02 the order is right.

### Known gaps, for the owner to decide
- **When a long text misses its best, it can miss badly, with no warning.** Raising `height_weight` can then give a block that's both shorter and far less even, though README.md offers it as the way to come nearer the frame's height. I don't count it as a bug, since only texts of up to 10 words are promised their best, and README.md says to raise `breadth` too.
  - Take the Gettysburg Address's first 102 words, up to "we should do this.", with no weights and each sentence starting a new line, at height 700 and `min_scale` 20. At the default `height_weight`, the block is 699.8 high, with sizes from 21 to 38. At 20, which README.md suggests, it's 679.4 high, and PROPER is alone at size 88 among lines of 21 to 28. All five arrangements are like that. It scores 0.902, where the default's block would score 0.039. A `breadth` of 512 cures it.
  - That's rare. Of about 9,500 requests of 51 to 102 words with a `min_scale`, 2 came out shorter at 20 than at 2 by over 2% of the frame. None of about 6,300 of 24 to 48 words did.
  - It's usual if a caller gives a huge `height_weight` to mean "fill the frame". At 10,000, all of 60 texts of 50 words scored over twice what another arrangement would. The Address's first 54 words, at height 560 with no new lines or `min_scale`, then have 43 words on one line at size 2.4, over CAN at 171. That block is slightly shorter than the one at 20, whose sizes are from 18 to 51.
- **A letter's ink can stick out at the side,** since a word's width is taken as given. In the demo's font, J reaches 0.056 of its size to the left, and K 0.030 to the right. The demo's margin has room for that, but a caller who clips at the frame would cut those letters.

### What I tried
- About 8,000 texts of 12 to 35 words, shaped like a title with small print, with limits, new lines and widening, against a search of breadth 6,000. I compared the first choice, the last and how many there were. One text of 35 words missed its first choice, by 2% of the score.
- About 50,000 requests of 12 to 200 words of real prose, each at several values of `height_weight`, scoring one value's answer by another's. That found the gap above.
- 40 real headlines, changing one thing at a time: a small word's weight lowered, a small word given its own limit, a weight of 2 or 3 in 24 frames, and the frame made taller in 60 steps. Apart from the weight of 0.01, I saw no first choice that an owner couldn't fairly want.
- 3,000 requests restated in other units for the font and the frame, with all their weights multiplied. The scores were the same, and so was whether they were refused.
- The package in a web page, in Stet's simulated browser, with 8, 100 and 2,000 words. The first choices had the same scores, heights and gaps as a native build's, to the last digit.
- Far too much text for the frame. It's refused in 0.2 s for 1,000 words, 2 s for 2,000 and 14 s for 4,000.
- The demo's 45 glyphs and its space, against DejaVu Sans Bold's own file. They all match. Its SVG is well-formed XML, and it handles lone punctuation, a leading dash and odd sizes after an `@`. There's no browser here, so I didn't see it drawn either.
