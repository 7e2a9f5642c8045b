# headline
Breaks a short text into lines that are each scaled to the full width of a frame, so that the words form a solid block, as on a poster. You give it measured words, their weights, phrases to keep together and a frame. It chooses breaks that make the important words large and bring the block near the frame's height, and returns the best few arrangements. It knows nothing of fonts, and draws nothing.

Add it with `stet add DIR posters/headline`, where DIR is this folder.

```stet
import posters/headline { Frame, Options, Phrase, Word }

fn main() {
  texts = ["WE", "ALL", "LOVE", "NEW", "YORK"]

  // These were measured at a font size of 1, so a line's scale is its font size.
  words = [
    Word { width: 1.8, space: 0.35, ascent: 0.73, descent: 0.0 },
    Word { width: 2.0, space: 0.35, ascent: 0.73, descent: 0.0 },
    Word { width: 2.9, space: 0.35, ascent: 0.73, descent: 0.0, weight: 3.0 },
    Word { width: 2.6, space: 0.35, ascent: 0.73, descent: 0.0 },
    Word { width: 3.1, space: 0.35, ascent: 0.73, descent: 0.0 },
  ]

  frame = Frame { width: 400.0, height: 250.0 }
  new_york = Phrase { start: 3, end: 5 }
  ranked = headline.arrange(words, frame, Options { gap: 10.0 }, phrases: [new_york])
  for line in ranked[0].lines {
    text = texts[line.start..line.end].join(" ")
    Console.print("{text}: size {line.scale.to_fixed(1)}, baseline {line.baseline.to_fixed(1)}")
  }
}
```
```text
WE ALL: size 96.4, baseline 70.4
LOVE: size 137.9, baseline 181.1
NEW YORK: size 66.1, baseline 239.3
```

For a picture, build the demo. It draws the three best posters for a text, in which each `*` adds weight to a word and a `~` keeps two words together.

    stet build demo/main.stet -o tmp/demo
    tmp/demo 'We all love** New~York in the spring' --height 400 > tmp/posters.svg

## What goes in
Measure every word at the same font size, in the frame's unit. For the tightest block, take `ascent` and `descent` from the word's ink. A `weight` is a relative size, so a 3 asks to be three times as large as a 1. Ranges of words include `start` and leave out `end`.

| Option | Default | What it does |
|-|-|-|
| `count` | 5 | The most arrangements to return. |
| `gap` | 0 | The room between lines, which isn't scaled. |
| `max_scale` | none | A line stops growing here, and is marked `is_limited`. |
| `min_scale` | 0 | A line that would have to be smaller is never used. |
| `height_weight` | 2 | Raise it, to 20 say, to come nearer the frame's height at the cost of emphasis. |
| `breadth` | 256 | How many unfinished arrangements the search follows at once. |

Numbers have ranged types, such as `Positive` (1e-9 to 1e9), and making a `Word`, a `Phrase`, a `Frame` or `Options` that breaks its rule panics. So check a number from outside first, as in `headline.Positive.of(width)`, which returns none if it's out of range. Three rules are about more than one number: a word's `ascent + descent` is at least 1e-9, so it can't be blank; a phrase's `start` is at most its `end`; and `min_scale` is at most `max_scale`.

## What comes out
An `Arrangement` has its `lines`, its `height`, a `score` and `breaks()`. A `Line` has its range of words, `scale`, `width`, `top`, `baseline`, `bottom` and `is_limited`, and `word_lefts(words)` gives each word's x. The block starts at (0, 0), and y grows downward. It's up to you where to put a limited line, or a block that's shorter than the frame.

`arrange` returns at least one arrangement, or fails with one of these:
- `too_tall(needed)`: nothing fits, and `needed` is the least height that would do. It can be above 1e9, so check it with `Positive.of` before you make a `Frame` of it.
- `too_wide(run)`: that word or phrase is wider than the frame at `min_scale`.
- `phrase_past_end(phrase)`: the phrase runs past the last word.

## How they're ranked
Ideally the words' scales would be in proportion to their weights, and just cover the frame. A lower score is better, and it adds up:
- For each word, ln(scale / ideal scale) squared, times its share of all the weight. If the word is too large, twice the share of the frame that it covers is added to that share, which keeps an "of" from upstaging the rest.
- For each limited line, the share of the width that it leaves empty.
- The share of the frame's height that's left unused, times `height_weight`.

At the default breadth, a text of up to 10 words gets the arrangements with the best scores of all that fit. A longer one may not. In trials on random texts of up to 50 words, a much broader search never found a better first choice at the default `height_weight`. At a `height_weight` of 20, it did for a few texts of 35 or 50 words and a third of those of 100, and at 1,000 it did for most texts of 35 words or more. So raise `breadth` along with it.

It's meant for short texts: 12 words take under a millisecond, 100 take about 25 ms, and 1,000 take 6 s and 90 MB. A `count` above `breadth` broadens the search to match, but it only follows arrangements that fit or very nearly do. So a huge `count` is cheap if there are few of those, and runs out of memory if there are millions.

## What's proved
The claims are on `arrange`, `breaks` and `word_lefts` in headline.stet, and in proved.stet. rules.stet defines their terms, and proofs/ has the lemmas. They're about floating-point arithmetic as it runs, rounding included.

Of every arrangement that `arrange` returns:
- Each line fills the width, to within a part in 10^12, unless it's marked. A marked line is at `max_scale`, and is narrower than the frame. No line sticks out by more than that rounding, and each is within the limits on its scale. `word_lefts` starts each word after the widths and spaces before it.
- Every word is there, once and in order, and no protected phrase is broken.
- The lines follow one another down from 0, with the gap between them, and none has its bottom below the frame's. A line's baseline and bottom are where its highest and deepest words put them.
- Drawn on its line's baseline at its line's scale, no word reaches above or below the frame, and each is at least the gap above every word of a later line. For each line, that allows for rounding of 10^-12 times the sum of the frame's height and the baseline's distance from 0.
- No other has the same `breaks()`. Its score is never NaN or negative, and is no lower than the one before it. There are from 1 to `count` of them.

Of its refusals, at any `breadth` and for a text of any length:
- A text is set whenever there's a way to fit it, unless a phrase runs past the last word. A way fits if its height, as the package adds it up, is at most the frame's. `min_scale` only rules out a line that would be wider than the frame at that scale.
- You get `phrase_past_end` exactly when a phrase does that, and it names such a phrase.
- `too_wide` names the first word or phrase that's too wide, and then no frame of that width would do, however tall.
- `too_tall` names the least height that would do. The text is set in any frame of that width that's at least that high, and in none that's lower.

`arrange` always ends. Unless memory runs out, it can only panic in one place.

**That place is checked at run time.** The prover can't follow `ln`, so each logarithm in a score is checked to be finite, on every call. The proof that a score isn't NaN starts from that check. That the check never fails is only tested, at the corners of the numbers' ranges and on generated ones. The rules on `Word`, `Phrase`, `Frame` and `Options` are checked when you make one, and `word_lefts` checks that it's given enough words.

These are only tested, mostly against a model that tries every set of breaks:
- That scores are finite and follow the formula above.
- That the search finds the best for up to 10 words, that its estimates are never too high, that a larger `count` broadens it, and that it spends no work on what can't nearly fit.
- That you get `count` arrangements if that many fit. It's only proved that you get one.
- The defaults, the wording of each refusal, and the demo.

The times and memory of long texts, and the trials on longer texts, were measured by hand, and no test checks them.
