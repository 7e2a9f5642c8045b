// Finds good ways to break a text, by working through its words and adding one line at a time.
//
// The number of ways doubles with each word, so this is a beam search: of the drafts that end at
// the same word, it only goes on with some.

import ./beam { Choice }
import ./drafts { Draft }
import ./headline { Arrangement }
import ./outlook { Outlook }
import ./proofs/blocks
import ./request { Request }
import ./rules
import ./scoring { Targets }

// Returns arrangements of all the words, in no order. Some may be taller than the frame.
pub fn arrangements(request: Request) -> List<Arrangement> {
  claim every each in result {
    rules.is_block(each.lines, request.words.size, each.height, request)
  }

  claim rules.have_different_breaks(result)

  Request { words, frame, options, .. } = request
  targets = Targets.new(words, frame, options)
  outlook = Outlook.new(request, targets)

  // drafts_by_end[n] has the drafts that hold the first n words. Inside a phrase there are none.
  var drafts_by_end: List<List<Draft>> = [[Draft.empty()]]
  for last_word in 0..words.size {
    // Adding a line keeps both rules, so they hold of the finished arrangements too.
    invariant every end, drafts in drafts_by_end { are_sound(drafts, end, request) }

    // Drafts differ either in where their last line starts, or in the lines above it.
    invariant every drafts in drafts_by_end { are_different(drafts) }

    if request.may_break(last_word + 1) {
      choices = beam.choose(request, targets, outlook, drafts_by_end)
      drafts_by_end.push(build(request, targets, drafts_by_end, choices))
    } else {
      drafts_by_end.push([])
    }
  }

  drafts_by_end[words.size].map(draft => Arrangement {
    lines: draft.line_list(),
    height: draft.height,
    score: draft.cost + scoring.unused_height_cost(draft.height, frame, options),
  })
}

// Builds the chosen drafts, which hold one more word than any so far.
fn build(
  request: Request,
  targets: Targets,
  drafts_by_end: [List<Draft>],
  choices: Set<Choice>,
) -> List<Draft> {
  proved require request.may_break(drafts_by_end.size)
  proved require every end, drafts in drafts_by_end { are_sound(drafts, end, request) }
  proved require every drafts in drafts_by_end { are_different(drafts) }
  claim are_sound(result, drafts_by_end.size, request)
  claim are_different(result)

  var built = List<Draft>()
  listed = choices.keys()
  for at, choice in listed {
    invariant are_sound(built, drafts_by_end.size, request) and built.size == at
    invariant every i in 0..at {
      listed[i].start < drafts_by_end.size
        and listed[i].index < drafts_by_end[listed[i].start].size
        and built[i].breaks()
          == drafts_by_end[listed[i].start][listed[i].index].breaks() + [drafts_by_end.size]
    }

    draft = drafts_by_end[choice.start][choice.index]
    built.push(extend(request, targets, draft, choice.start, drafts_by_end.size))
  }

  built
}

// Adds words[start..end] to the draft as a new line.
fn extend(request: Request, targets: Targets, draft: Draft, start: Size, end: Size) -> Draft {
  proved require draft.is_sound(start, request) and request.may_break(end)
  claim result.is_sound(end, request)
  claim result.breaks() == draft.breaks() + [end]

  strip = request.strip(start, end) else panic("a chosen line is allowed")
  spec line = strip.place(draft.height, request.options)
  prove draft.height >= 0.0
  prove rules.is_sound_line(line, request)
  proof blocks.one_more_line(draft.all_lines(), draft.height, line, request)
  draft.followed_by(strip, targets.line_cost(strip, request.frame), request.options)
}

spec fn are_sound(drafts: [Draft], end: Int, request: Request) -> Bool {
  every draft in drafts { draft.is_sound(end, request) }
}

spec fn are_different(drafts: [Draft]) -> Bool {
  every i in 0..drafts.size {
    every j in 0..i { drafts[i].breaks() != drafts[j].breaks() }
  }
}
