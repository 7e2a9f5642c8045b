# headline
This package breaks a short text into lines that are each scaled to the full width of a frame, so that the words form a solid block, as on a poster. It chooses breaks that make the important words large and bring the block near the frame's height. It knows nothing of fonts, and draws nothing.

## Setting a headline
Add the package with `stet add DIR posters/headline`, where DIR is this folder.

Measure your words, give the important ones a weight, and pass them to `arrange` with a frame and any phrases to keep together. It returns a few *arrangements*, best first. Each is one way to break the text, with the scale and position at which to draw every line.

```stet
import posters/headline { Frame, Options, Phrase, Word }

fn main() {
  texts = ["WE", "ALL", "LOVE", "NEW", "YORK"]

  // These were measured at a font size of 1, so a line's scale is its font size.
  words = [
    Word { width: 1.8, space: 0.35, ascent: 0.73, descent: 0.0 },
    Word { width: 2.0, space: 0.35, ascent: 0.73, descent: 0.0 },
    Word { width: 2.9, space: 0.35, ascent: 0.73, descent: 0.0, weight: 3.0 },
    Word { width: 2.6, space: 0.35, ascent: 0.73, descent: 0.0 },
    Word { width: 3.1, space: 0.35, ascent: 0.73, descent: 0.0 },
  ]

  frame = Frame { width: 400.0, height: 250.0 }
  new_york = Phrase { start: 3, end: 5 }
  ranked = headline.arrange(words, frame, Options { gap: 10.0 }, phrases: [new_york])
  for line in ranked[0].lines {
    text = texts[line.start..line.end].join(" ")
    Console.print("{text}: size {line.scale.to_fixed(1)}, baseline {line.baseline.to_fixed(1)}")
  }
}
```
```text
WE ALL: size 96.4, baseline 70.4
LOVE: size 137.9, baseline 181.1
NEW YORK: size 66.1, baseline 239.3
```

A short word on a line of its own can come out huge, so you can give a size limit to one word or to the whole block. A line that its limit keeps from reaching the frame's width is a *limited* line, and is marked by `is_limited`. The next example limits THE to a size of 60. It also widens the gaps between lines from 10 up to 40, and centers both the block and its limited line.

```stet
import posters/headline { Frame, Options, Word }

fn main() {
  texts = ["THE", "GREAT", "GATSBY"]
  words = [
    Word { width: 2.2, space: 0.35, ascent: 0.73, descent: 0.0, max_scale: 60.0 },
    Word { width: 3.7, space: 0.35, ascent: 0.73, descent: 0.0, weight: 3.0 },
    Word { width: 4.5, space: 0.35, ascent: 0.73, descent: 0.0, weight: 3.0 },
  ]

  options = Options { gap: 10.0, max_gap: 40.0, placement: :middle, alignment: :center }
  poster = headline.arrange(words, Frame { width: 400.0, height: 300.0 }, options)[0]
  for line in poster.lines {
    text = texts[line.start..line.end].join(" ")
    at = "({line.left.to_fixed(1)}, {line.baseline.to_fixed(1)})"
    Console.print("{text}: size {line.scale.to_fixed(1)} at {at}")
  }
}
```
```text
THE: size 60.0 at (134.0, 60.0)
GREAT: size 108.1 at (0.0, 178.9)
GATSBY: size 88.9 at (0.0, 283.8)
```

The last example keeps a byline apart from its title, since BY starts a new line. Without that, the first choice is MOBY DICK BY over HERMAN MELVILLE.

```stet
import posters/headline { Frame, Options, Word }

fn main() {
  texts = ["MOBY", "DICK", "BY", "HERMAN", "MELVILLE"]
  words = [
    Word { width: 3.3, space: 0.35, ascent: 0.73, descent: 0.0 },
    Word { width: 2.7, space: 0.35, ascent: 0.73, descent: 0.0 },
    Word { width: 1.5, space: 0.35, ascent: 0.73, descent: 0.0, starts_line: true },
    Word { width: 4.9, space: 0.35, ascent: 0.73, descent: 0.0 },
    Word { width: 5.3, space: 0.35, ascent: 0.73, descent: 0.0 },
  ]

  cover = headline.arrange(words, Frame { width: 400.0, height: 120.0 }, Options { gap: 10.0 })[0]
  for line in cover.lines { Console.print(texts[line.start..line.end].join(" ")) }
}
```
```text
MOBY DICK
BY HERMAN MELVILLE
```

For a picture, build the demo. It draws the three best posters for a text, centered both ways and with gaps of 10 to 40. Each `*` adds weight to a word, an `@60` after it limits its font size to 60, a `/` at its front starts a new line, and a `~` keeps two words together. A word with a `*` between two letters or digits, such as `M*A*S*H`, is refused, since the font has no star.

    stet build demo/main.stet -o tmp/demo
    tmp/demo 'We all love** New~York in the spring' --height 400 > tmp/posters.svg
    tmp/demo 'The@60 Great** Gatsby**' --height 300 > tmp/gatsby.svg
    tmp/demo 'A brief history* of time** /Stephen Hawking' --height 120 > tmp/cover.svg

## What goes in
Measure every word at the same font size, in the frame's unit. For the tightest block, take `ascent` and `descent` from the word's ink, which is the part that's actually drawn. Either may be negative, as a dash's descent is.

A `weight` is a relative size, so a 3 asks to be three times as large as a 1, and only the weights' ratios matter. Past about 4 to 1, more weight makes little difference.

A word may have its own `max_scale`, and a line's size limit is the least of the block's and those of its words. Ranges of words include `start` and leave out `end`.

A word with `starts_line: true` is always the first on its line. Others may follow it there, and the other breaks are still chosen for you. Any number of words may say it, and on the text's first word it changes nothing. It only rules arrangements out: those that are left have the same scales, gaps, positions and scores as they would without it.

| Option | Default | What it does |
|-|-|-|
| `count` | 5 | You get at most this many arrangements. |
| `gap` | 0 | Lines are this far apart, whatever their scale. |
| `max_gap` | none | A block's gaps all widen equally, until it reaches the frame's height or they reach this. Whether it fits still goes by `gap`. |
| `placement` | `:top` | A block that's still short goes at the `:top`, `:middle` or `:bottom`. |
| `alignment` | `:left` | A limited line goes at the `:left`, `:center` or `:right`. |
| `max_scale` | none | No line grows past this scale. |
| `min_scale` | 0 | A line that would have to be smaller is never used. |
| `height_weight` | 2 | It says how much filling the frame's height counts against giving each word its size. |
| `breadth` | 256 | The search follows this many unfinished arrangements at once. |

### Choosing `height_weight` and `breadth`
- If blocks come out too short, raise `height_weight`, to 20 say. They then come nearer the frame's height, at the cost of emphasis.
- For a text of up to 10 words, leave `breadth` alone. The default already finds the best arrangements of all that fit.
- For a longer text, raise `breadth` along with `height_weight`, since a high weight makes the search likelier to miss the best. Time grows in proportion to `breadth`.

Raising `height_weight` above the default never gives you a first choice that scores worse than the default's first choice would at your `height_weight`, to within rounding. Above 20, the same goes for the first choice at 20. The later choices have no such promise. The search is run at those weights too, so it takes about twice as long above 2, and nearly three times as long above 20.

### Numbers from outside
Numbers have ranged types, such as `Positive` (1e-9 to 1e9), and making a `Word`, a `Phrase`, a `Frame` or `Options` that breaks its rule panics. So check a number from outside first, as in `headline.Positive.of(width)`, which returns none if it's out of range. Four rules are about more than one number: a word's `ascent + descent` is at least 1e-9, so it can't be blank; a phrase's `start` is at most its `end`; `min_scale` is at most the block's `max_scale`; and `gap` is at most `max_gap`.

If the text comes from outside, make each word with `Word.from_measurements(width, space, ascent, descent)`. It returns none where making the `Word` would panic, as for a lone no-break space, which has no ink. You can then give it a weight or the other fields, as in `Word { ..word, weight: 3.0 }`.

## What comes out
An `Arrangement` has its `lines`, its `height` from the first line's top to the last one's bottom, the `gap` that it uses, a `score` and `breaks()`. With fewer than two lines, its gap is the ordinary one, which is the `gap` that you gave. A `Line` has its range of words, `scale`, `left`, `width`, `top`, `baseline`, `bottom` and `is_limited`, and `word_lefts(words)` gives each word's x, with `left` included. The frame's top left corner is (0, 0), and y grows downward. Placing and aligning change no break, scale, score or order, or which lines are limited.

`arrange` returns at least one arrangement, or fails with the first of these that applies:
- `phrase_past_end(phrase)` means that the phrase runs past the last word.
- `limit_too_small(at)` names the first word whose own `max_scale` is below `min_scale`.
- `break_in_phrase(at)` names the first word that starts a new line though a phrase keeps it with the word before.
- `too_wide(run)` names a word or phrase that's wider than the frame at `min_scale`.
- `too_tall(needed)` means that nothing fits, and `needed` is the least height that would do. It can be above 1e9, so check it with `Positive.of` before you make a `Frame` of it.

## How arrangements are ranked
Ideally the words' scales would be in proportion to their weights, and just cover the frame at the ordinary gap. But no word's ideal scale is less than half of what it would be with no weights, so that a heavy word can't push the rest toward nothing. Size limits and new lines play no part in the ideal scales.

A lower score is better. It's the sum of three costs:
- Each word costs ln(scale / ideal scale) squared, times its share of all the weight. If the word is too large, twice the share of the frame that it covers is added to that share, which keeps an "of" from upstaging the rest.
- Each limited line costs the share of the width that it leaves empty.
- The block costs the share of the frame's height that's left unused after widening, times `height_weight`.

On real headlines, giving a word more weight spoils at most one first choice in a hundred. A first choice is spoiled if, compared with no weight, the word is smaller, it's no larger relative to the largest other word, and the block is shorter. That's tested on 40 headlines in four frames, with each word in turn at weights 2, 3, 4, 10, 20, 100 and a billion.

## Limits
**It's meant for short texts.** At the default `height_weight`, 12 words take under a millisecond, 100 take about 25 ms, and 1,000 take 6 s and 90 MB. Widening adds about a fifth to the time of 100 words.

**A text of more than 10 words may miss its best arrangement,** and nothing tells you so. Trials on random texts compared the default `breadth` with a much broader search:
- At the default `height_weight`, the broader search never found a better first choice in texts of up to 50 words.
- At 20, it did for about one text of 50 words in twenty, and one of 100 words in six.
- At 1,000, it did for about one of 50 words in ten, and nearly half of those of 100.

Texts with a `max_gap` did about as well, or better. With both a `max_gap` and new lines, about one text of 50 words in a hundred missed its best first choice at the default `height_weight`, by up to an eighth of its score, and none of 35 words or fewer did.

**A huge `breadth` or `count` can use up your memory,** and isn't refused. In a tall frame, a `breadth` of a billion took 3.2 GB for 22 words, and that doubles with each word. A `count` above `breadth` broadens the search to match. The search only follows arrangements that fit or very nearly do, so a huge value is cheap if there are few of those, and runs out of memory if there are millions.

**A letter's ink can stick out at the side,** since a word's width is taken as you give it. In the demo's font, J reaches 0.056 of its size to the left, and K reaches 0.030 to the right. So leave a margin, and don't clip at the frame's edge.

## What's proved
The claims are on `arrange`, `from_measurements`, `breaks` and `word_lefts` in headline.stet, and in proved.stet. Their terms are defined in rules.stet and formula.stet, except for `is_found_by_any_run`, which is about the search itself and is in reruns.stet. The lemmas are in proofs/. The claims are about floating-point arithmetic as it runs, rounding included. Apart from comparing height weights, none of them says that the chosen breaks are good ones, or that an important word comes out large.

These hold of every arrangement that `arrange` returns:
- Every word is there, once and in order. No line is empty, and no protected phrase is broken.
- Each word that starts a new line is the first on its line.
- Each line fills the width, unless it's marked as limited. A limited line is at its size limit, and is narrower than the frame.
- No word is larger than its own limit, and each line is within `min_scale` and `max_scale`.
- No line sticks out at either side, going by the widths that you gave. A limited line is at the left, center or right as you asked, and any other starts at 0.
- `word_lefts` puts each word after the words and spaces before it, starting from the line's `left`.
- No line's top or bottom is outside the frame, even by rounding. The block's `height` is from the first top to the last bottom.
- A line's baseline and bottom are where its highest and deepest words put them. So no word reaches above or below the frame, or comes nearer to another line's words than the arrangement's `gap`.
- The lines are all that gap apart, and it's between your `gap` and your `max_gap`. It's exactly your `gap` if you gave no `max_gap`, or there are fewer than two lines.
- With a `max_gap`, a block of two lines or more reaches the frame's height, unless its gap is already at `max_gap`.
- The block is at the top, middle or bottom as you asked. At the top, it starts at exactly 0.

These hold of the list that it returns:
- It has from 1 to `count` arrangements, and no two have the same `breaks()`.
- The lowest score comes first, and the rest follow in order. No score is NaN or negative.
- If two requests differ only in which words start a new line, arrangements with the same breaks have exactly the same score.
- If a request succeeds at a `height_weight` of 2 or 20, it does at any higher one, and its first choice there scores no worse than the lower weight's first breaks would. That holds at any `breadth`.

Some of those rules allow for rounding:
- A line's width and alignment may be off by a part in 10^12 of the frame's width.
- A word's top and bottom may be off by a part in 10^12 of the frame's height plus its baseline's distance from 0.
- Reaching the frame's height, its middle or its bottom may be off by a part in a billion of that height. Rounding adds up from line to line, so those three are only proved for blocks of up to 10,000 lines. margins.stet shows how it adds up.

These hold of its refusals, at any `breadth` and for a text of any length:
- You get `phrase_past_end` exactly when a phrase runs past the last word, and it names such a phrase.
- Otherwise the text is set whenever there's a way to fit it. A way has to keep every phrase and every new line, and be no taller than the frame before its gaps are widened. `min_scale` only rules out a line that would be wider than the frame at that scale, or that has a word whose own limit is below it.
- With no phrase past the end, you get `limit_too_small` exactly when a word's own limit is below `min_scale`, and it names the first such word.
- With neither of those faults, you get `break_in_phrase` exactly when a word that starts a new line is in a phrase and isn't that phrase's first. It names the first such word.
- `too_wide` names the first word or phrase that's too wide, where phrases that share a word count as one. No frame of that width would do, however tall.
- `too_tall` names the least height that would do. The text is set in any frame of that width that's at least that high, and in none that's lower.

`arrange` always ends. Unless memory runs out, it can only panic if a logarithm in a score isn't finite. The prover can't follow `ln`, so **that's checked on every call**, and the proof that no score is NaN relies on the check. That the check never fails is only tested, at the corners of the numbers' ranges and on generated numbers.

`Word.from_measurements` never panics. It accepts exactly the measurements that a `Word` can have, and returns a word with just those, a weight of 1, and no limit or new line.

Two mistakes of a caller's also panic: making a `Word`, `Phrase`, `Frame` or `Options` that breaks its rule, and giving `word_lefts` too few words.

## What's only tested
These are tested and not proved, some of them against a slow model that tries every set of breaks:
- Scores are finite, and follow the formula above.
- A weight rarely spoils a first choice, and only the weights' ratios matter.
- A weight of 2 or 3 makes its word the largest at least nine tenths as often as it would if ideal scales had no lower limit.
- The search finds the best for up to 10 words, its estimates are never too high, a larger `count` broadens it, and it spends no work on what can't nearly fit.
- Placing and aligning change no break, scale, gap, score or order, or which lines are limited.
- New lines change no scale, gap or position in the arrangements that are left, and one on the first word changes nothing.
- You get `count` arrangements if that many fit. It's only proved that you get one.
- The defaults, the examples above, the wording of each refusal and the demo are as described.

The figures under Limits were measured by hand, and no test checks them.
