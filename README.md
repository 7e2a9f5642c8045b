# headline
Breaks a short text into lines that are each scaled to the full width of a frame, so that the words form a solid block, as on a poster. You give it measured words, their weights, phrases to keep together and a frame. It chooses breaks that make the important words large and bring the block near the frame's height, and returns the best few arrangements, ready to draw. It knows nothing of fonts, and draws nothing.

Add it with `stet add DIR posters/headline`, where DIR is this folder.

```stet
import posters/headline { Frame, Options, Phrase, Word }

fn main() {
  texts = ["WE", "ALL", "LOVE", "NEW", "YORK"]

  // These were measured at a font size of 1, so a line's scale is its font size.
  words = [
    Word { width: 1.8, space: 0.35, ascent: 0.73, descent: 0.0 },
    Word { width: 2.0, space: 0.35, ascent: 0.73, descent: 0.0 },
    Word { width: 2.9, space: 0.35, ascent: 0.73, descent: 0.0, weight: 3.0 },
    Word { width: 2.6, space: 0.35, ascent: 0.73, descent: 0.0 },
    Word { width: 3.1, space: 0.35, ascent: 0.73, descent: 0.0 },
  ]

  frame = Frame { width: 400.0, height: 250.0 }
  new_york = Phrase { start: 3, end: 5 }
  ranked = headline.arrange(words, frame, Options { gap: 10.0 }, phrases: [new_york])
  for line in ranked[0].lines {
    text = texts[line.start..line.end].join(" ")
    Console.print("{text}: size {line.scale.to_fixed(1)}, baseline {line.baseline.to_fixed(1)}")
  }
}
```
```text
WE ALL: size 96.4, baseline 70.4
LOVE: size 137.9, baseline 181.1
NEW YORK: size 66.1, baseline 239.3
```

This request finishes a poster. It holds THE down to a size of 60, widens the gaps from 10 up to 40, and centers the block and its short line.

```stet
import posters/headline { Frame, Options, Word }

fn main() {
  texts = ["THE", "GREAT", "GATSBY"]
  words = [
    Word { width: 2.2, space: 0.35, ascent: 0.73, descent: 0.0, max_scale: 60.0 },
    Word { width: 3.7, space: 0.35, ascent: 0.73, descent: 0.0, weight: 3.0 },
    Word { width: 4.5, space: 0.35, ascent: 0.73, descent: 0.0, weight: 3.0 },
  ]

  options = Options { gap: 10.0, max_gap: 40.0, placement: :middle, alignment: :center }
  poster = headline.arrange(words, Frame { width: 400.0, height: 300.0 }, options)[0]
  for line in poster.lines {
    text = texts[line.start..line.end].join(" ")
    at = "({line.left.to_fixed(1)}, {line.baseline.to_fixed(1)})"
    Console.print("{text}: size {line.scale.to_fixed(1)} at {at}")
  }
}
```
```text
THE: size 60.0 at (134.0, 60.0)
GREAT: size 108.1 at (0.0, 178.9)
GATSBY: size 88.9 at (0.0, 283.8)
```

This one keeps a byline apart from its title, since BY starts a new line. Without that, the first choice is MOBY DICK BY over HERMAN MELVILLE.

```stet
import posters/headline { Frame, Options, Word }

fn main() {
  texts = ["MOBY", "DICK", "BY", "HERMAN", "MELVILLE"]
  words = [
    Word { width: 3.3, space: 0.35, ascent: 0.73, descent: 0.0 },
    Word { width: 2.7, space: 0.35, ascent: 0.73, descent: 0.0 },
    Word { width: 1.5, space: 0.35, ascent: 0.73, descent: 0.0, starts_line: true },
    Word { width: 4.9, space: 0.35, ascent: 0.73, descent: 0.0 },
    Word { width: 5.3, space: 0.35, ascent: 0.73, descent: 0.0 },
  ]

  cover = headline.arrange(words, Frame { width: 400.0, height: 120.0 }, Options { gap: 10.0 })[0]
  for line in cover.lines { Console.print(texts[line.start..line.end].join(" ")) }
}
```
```text
MOBY DICK
BY HERMAN MELVILLE
```

For a picture, build the demo. It draws the three best posters for a text, with gaps of 10 to 40 and centered both ways. Each `*` adds weight to a word, an `@60` after it limits its font size to 60, a `/` at its front starts a new line, and a `~` keeps two words together. A word with a `*` between two letters or digits, such as `M*A*S*H`, is refused, since the font has no star.

    stet build demo/main.stet -o tmp/demo
    tmp/demo 'We all love** New~York in the spring' --height 400 > tmp/posters.svg
    tmp/demo 'The@60 Great** Gatsby**' --height 300 > tmp/gatsby.svg
    tmp/demo 'A brief history* of time** /Stephen Hawking' --height 120 > tmp/cover.svg

## What goes in
Measure every word at the same font size, in the frame's unit. For the tightest block, take `ascent` and `descent` from the word's ink. A `weight` is a relative size, so a 3 asks to be three times as large as a 1, and only the weights' ratios matter. Past about 4 to 1, more weight makes little difference. A word may have its own `max_scale`, and a line's size limit is the least of the block's and those of its words. Ranges of words include `start` and leave out `end`.

A word with `starts_line: true` is always the first on its line. Others may follow it there, and the other breaks are still chosen for you. Any number of words may say it, and on the text's first word it changes nothing. It only rules arrangements out: those that are left have the same scales, gaps, positions and scores as they would without it.

| Option | Default | What it does |
|-|-|-|
| `count` | 5 | The most arrangements to return. |
| `gap` | 0 | The room between lines, which isn't scaled. |
| `max_gap` | none | A block's gaps all widen equally, until it reaches the frame's height or they reach this. Whether it fits still goes by `gap`. |
| `placement` | `:top` | Where a block that's still short goes: `:top`, `:middle` or `:bottom`. |
| `alignment` | `:left` | Where a marked line goes: `:left`, `:center` or `:right`. |
| `max_scale` | none | A line stops growing here, and is marked `is_limited`. |
| `min_scale` | 0 | A line that would have to be smaller is never used. |
| `height_weight` | 2 | Raise it, to 20 say, to come nearer the frame's height at the cost of emphasis. |
| `breadth` | 256 | How many unfinished arrangements the search follows at once. |

Numbers have ranged types, such as `Positive` (1e-9 to 1e9), and making a `Word`, a `Phrase`, a `Frame` or `Options` that breaks its rule panics. So check a number from outside first, as in `headline.Positive.of(width)`, which returns none if it's out of range. Four rules are about more than one number: a word's `ascent + descent` is at least 1e-9, so it can't be blank; a phrase's `start` is at most its `end`; `min_scale` is at most the block's `max_scale`; and `gap` is at most `max_gap`.

If the text comes from outside, make each word with `Word.from_measurements(width, space, ascent, descent)`. It returns none where making the `Word` would panic, as for a lone no-break space, which has no ink. You can then give it a weight or the other fields, as in `Word { ..word, weight: 3.0 }`.

## What comes out
An `Arrangement` has its `lines`, its `height` from the first line's top to the last one's bottom, the `gap` that it uses, a `score` and `breaks()`. With fewer than two lines, that's the ordinary gap. A `Line` has its range of words, `scale`, `left`, `width`, `top`, `baseline`, `bottom` and `is_limited`, and `word_lefts(words)` gives each word's x, with `left` included. The frame's top left corner is (0, 0), and y grows downward. Placing changes no break, scale, mark, score or order.

`arrange` returns at least one arrangement, or fails with one of these:
- `too_tall(needed)`: nothing fits, and `needed` is the least height that would do. It can be above 1e9, so check it with `Positive.of` before you make a `Frame` of it.
- `too_wide(run)`: that word or phrase is wider than the frame at `min_scale`.
- `limit_too_small(at)`: that word is the first whose own `max_scale` is below `min_scale`.
- `break_in_phrase(at)`: that word is the first that starts a new line though a phrase keeps it with the word before.
- `phrase_past_end(phrase)`: the phrase runs past the last word.

## How they're ranked
Ideally the words' scales would be in proportion to their weights, and just cover the frame at the ordinary gap. But no word's ideal scale is less than half of what it would be with no weights, so that a heavy word can't push the rest toward nothing. A lower score is better, and it adds up:
- For each word, ln(scale / ideal scale) squared, times its share of all the weight. If the word is too large, twice the share of the frame that it covers is added to that share, which keeps an "of" from upstaging the rest.
- For each limited line, the share of the width that it leaves empty.
- The share of the frame's height that's left unused after widening, times `height_weight`.

On real headlines, giving a word more weight spoils at most one first choice in a hundred. A first choice is spoiled if, compared with no weight, the word is smaller, it's no larger relative to the largest other word, and the block is shorter. That's tested on 40 headlines in four frames, with each word in turn at weights 2, 3, 4, 10, 20, 100 and a billion.

At the default breadth, a text of up to 10 words gets the arrangements with the best scores of all that fit. A longer one may not. In trials on random texts of up to 50 words, a much broader search never found a better first choice at the default `height_weight`. At a `height_weight` of 20, it did for about one text of 50 words in twenty, and one of 100 words in six. At 1,000, it did for about one of 50 words in ten, and nearly half of those of 100. So raise `breadth` along with it. Texts with a `max_gap` did about as well, or better. With both a `max_gap` and new lines, about one text of 50 words in a hundred missed its best first choice at the default `height_weight`, by up to an eighth of its score, and none of 35 words or fewer did.

Raising `height_weight` above the default never gives you a first choice that scores worse than the default's first choice would at your `height_weight`, to within rounding. Above 20, the same goes for the first choice at 20. The search is run at those weights too, so it takes about twice as long above 2, and nearly three times as long above 20. The later choices have no such promise.

It's meant for short texts: at the default `height_weight`, 12 words take under a millisecond, 100 take about 25 ms, and 1,000 take 6 s and 90 MB. Widening adds about a fifth to the time of 100 words. A `count` above `breadth` broadens the search to match, but it only follows arrangements that fit or very nearly do. So a huge `count` is cheap if there are few of those, and runs out of memory if there are millions.

## What's proved
The claims are on `arrange`, `from_measurements`, `breaks` and `word_lefts` in headline.stet, and in proved.stet. rules.stet and formula.stet define their terms, and proofs/ has the lemmas. They're about floating-point arithmetic as it runs, rounding included. Apart from comparing height weights, none of them says that the chosen breaks are good ones, or that an important word comes out large.

Of every arrangement that `arrange` returns:
- Every word is there, once and in order. No line is empty, and no protected phrase is broken.
- Each word that starts a new line is the first on its line.
- Each line fills the width, unless it's marked. A marked line is at its size limit, and is narrower than the frame.
- No word is larger than its own limit, and each line is within `min_scale` and `max_scale`.
- No line sticks out at either side. A marked line is at the left, center or right as you asked, and any other starts at 0.
- `word_lefts` puts each word after the words and spaces before it, starting from the line's `left`.
- No line's top or bottom is outside the frame, even by rounding. The block's `height` is from the first top to the last bottom.
- A line's baseline and bottom are where its highest and deepest words put them. So no word reaches above or below the frame, or comes nearer to another line's words than the arrangement's `gap`.
- The lines are all that gap apart, and it's between your `gap` and your `max_gap`. It's exactly your `gap` if you gave no `max_gap`, or there are fewer than two lines.
- With a `max_gap`, a block of two lines or more reaches the frame's height, unless its gap is already at `max_gap`.
- The block is at the top, middle or bottom as you asked. At the top, it starts at exactly 0.

Of the list that it returns:
- It has from 1 to `count` arrangements, and no two have the same `breaks()`.
- The lowest score comes first, and the rest follow in order. No score is NaN or negative.
- If two requests differ only in which words start a new line, arrangements with the same breaks have exactly the same score.
- If a request succeeds at a `height_weight` of 2 or 20, it does at any higher one, and its first choice there scores no worse than the lower weight's first breaks would. That holds at any `breadth`.

Some of those rules allow for rounding:
- A line's width and alignment may be off by a part in 10^12 of the frame's width.
- A word's top and bottom may be off by a part in 10^12 of the frame's height plus its baseline's distance from 0.
- Reaching the frame's height, its middle or its bottom may be off by a part in a billion of that height. Rounding adds up from line to line, so those three are only proved for blocks of up to 10,000 lines.

Of its refusals, at any `breadth` and for a text of any length:
- You get `phrase_past_end` exactly when a phrase runs past the last word, and it names such a phrase.
- Otherwise the text is set whenever there's a way to fit it. A way has to keep every phrase and every new line, and be no taller than the frame before its gaps are widened. `min_scale` only rules out a line that would be wider than the frame at that scale, or that has a word whose own limit is below it.
- With no phrase past the end, you get `limit_too_small` exactly when a word's own limit is below `min_scale`, and it names the first such word.
- With neither of those faults, you get `break_in_phrase` exactly when a word that starts a new line is in a phrase and isn't that phrase's first. It names the first such word.
- `too_wide` names the first word or phrase that's too wide, where phrases that share a word count as one. No frame of that width would do, however tall.
- `too_tall` names the least height that would do. The text is set in any frame of that width that's at least that high, and in none that's lower.

`arrange` always ends. Unless memory runs out, it can only panic if a logarithm in a score isn't finite. The prover can't follow `ln`, so **that's checked on every call**, and the proof that no score is NaN relies on the check. That the check never fails is only tested, at the corners of the numbers' ranges and on generated numbers.

`Word.from_measurements` never panics. It accepts exactly the measurements that a `Word` can have, and returns a word with just those, a weight of 1, and no limit or new line.

Two mistakes of a caller's also panic: making a `Word`, `Phrase`, `Frame` or `Options` that breaks its rule, and giving `word_lefts` too few words.

These are only tested, mostly against a model that tries every set of breaks:
- That scores are finite and follow the formula above.
- That a weight rarely spoils a first choice, that a 2 or a 3 often makes its word the largest, and that only the weights' ratios matter.
- That the search finds the best for up to 10 words, that its estimates are never too high, that a larger `count` broadens it, and that it spends no work on what can't nearly fit.
- That placing changes no break, scale, mark, gap, score or order.
- That new lines change no scale, gap or position in the arrangements that are left, and that one on the first word changes nothing.
- That you get `count` arrangements if that many fit. It's only proved that you get one.
- The defaults, the wording of each refusal, and the demo.

The times and memory of long texts, and the trials on longer texts, were measured by hand, and no test checks them.
