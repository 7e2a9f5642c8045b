// Finds good ways to break a text, by working through its words and adding one line at a time.
//
// The number of ways doubles with each word, so this is a beam search: of the drafts that end at
// the same word, it only goes on with some.

import ./beam { Choice }
import ./drafts { Draft, are_different, are_sound }
import ./outlook { Outlook }
import ./proofs/blocks
import ./proofs/heights
import ./proofs/scores
import ./request { Request }
import ./rules
import ./scoring { Targets }

// Each word or phrase can have a line of its own, so there's some way to set the text if the frame
// is tall enough.
pub spec fn can_run(request: Request) -> Bool {
  rules.are_limits_usable(request.words, request.options)
    and rules.are_new_lines_usable(request)
    and rules.do_runs_fit(request, request.words.size)
    and rules.is_between_phrases(request, request.words.size)
}

// What holds of the drafts that the search keeps, of those that hold the first `end` words. They
// follow the rules and all differ, and no way to set those words is shorter than all of them.
// There's one wherever a line can end, so there's one of the whole text.
pub spec fn are_well_kept(drafts: [Draft], end: Int, request: Request) -> Bool {
  are_sound(drafts, end, request)
    and are_different(drafts)
    and heights.has_shortest(drafts, end, request)
    and if rules.is_between_phrases(request, end) { drafts.size >= 1 }
}

spec fn are_all_well_kept(drafts_by_end: [List<Draft>], request: Request) -> Bool {
  every end, drafts in drafts_by_end { are_well_kept(drafts, end, request) }
}

// Runs the search once, and returns the drafts that hold all the words.
pub fn whole_drafts(request: Request) -> List<Draft> {
  proved require can_run(request)
  claim are_well_kept(result, request.words.size, request)

  Request { words, frame, options, .. } = request
  targets = Targets.new(words, frame, options)
  outlook = Outlook.new(request, targets)

  // drafts_by_end[n] has the drafts that hold the first n words. Inside a phrase there are none.
  var drafts_by_end: List<List<Draft>> = [[Draft.empty()]]
  for last_word in 0..words.size {
    invariant are_all_well_kept(drafts_by_end, request) and drafts_by_end.size == last_word + 1

    drafts_by_end.push(next_drafts(request, targets, outlook, drafts_by_end))
  }

  drafts_by_end[words.size]
}

// Returns the drafts to go on with, of those that hold one more word than any so far.
fn next_drafts(
  request: Request,
  targets: Targets,
  outlook: Outlook,
  drafts_by_end: [List<Draft>],
) -> List<Draft> {
  spec end = drafts_by_end.size

  proved require targets.word_count() == outlook.word_count() == request.words.size
  proved require targets.are_for(request.words, request.frame, request.options)
  proved require can_run(request) and 1 <= end <= request.words.size
  proved require are_all_well_kept(drafts_by_end, request)
  claim are_well_kept(result, end, request)

  if not request.may_break(drafts_by_end.size) {
    proof heights.one_more_word([], drafts_by_end, request)
    return []
  }

  choices = beam.choose(request, targets, outlook, drafts_by_end)
  built = build(request, targets, drafts_by_end, choices)

  // The shortest way to set these words adds a line to the shortest way to set fewer.
  prove heights.keeps_shortest(built, drafts_by_end, request)

  // So one of the new drafts is as short as any way to set these words.
  proof heights.one_more_word(built, drafts_by_end, request)

  // The last word or phrase can always have a line of its own.
  prove Choice { start: rules.run_start(request, end), index: 0 }.is_allowed(request, drafts_by_end)
  built
}

// Builds the chosen drafts, which hold one more word than any so far.
fn build(
  request: Request,
  targets: Targets,
  drafts_by_end: [List<Draft>],
  choices: Set<Choice>,
) -> List<Draft> {
  proved require rules.are_limits_usable(request.words, request.options)
  proved require request.may_break(drafts_by_end.size)
  proved require are_all_well_kept(drafts_by_end, request)
  proved require drafts_by_end.size <= request.words.size == targets.word_count()
  proved require targets.are_for(request.words, request.frame, request.options)
  proved require every choice in choices { choice.is_allowed(request, drafts_by_end) }
  claim are_sound(result, drafts_by_end.size, request)
  claim are_different(result)
  claim every choice in choices {
    any draft in result {
      identical(draft.height, choice.height(request, drafts_by_end))
    }
  }

  var built = List<Draft>()
  listed = choices.keys()
  for at, choice in listed {
    // Adding a line keeps the rules, so they hold of the finished arrangements too.
    invariant are_sound(built, drafts_by_end.size, request) and built.size == at
    invariant every i in 0..at {
      listed[i].start < drafts_by_end.size
        and listed[i].index < drafts_by_end[listed[i].start].size
        and built[i].breaks()
          == drafts_by_end[listed[i].start][listed[i].index].breaks() + [drafts_by_end.size]
    }

    invariant every i in 0..at {
      identical(built[i].height, listed[i].height(request, drafts_by_end))
    }

    draft = drafts_by_end[choice.start][choice.index]
    built.push(extend(request, targets, draft, choice.start, drafts_by_end.size))
  }

  // Drafts differ either in where their last line starts, or in the lines above it.
  prove every i in 0..built.size {
    every j in 0..i { built[i].breaks() != built[j].breaks() }
  } by {
    one = drafts_by_end[listed[i].start][listed[i].index]
    other = drafts_by_end[listed[j].start][listed[j].index]
    prove (one.breaks().last() else 0) == listed[i].start
    prove (other.breaks().last() else 0) == listed[j].start
    prove one.breaks() != other.breaks()
  }

  built
}

// Adds words[start..end] to the draft as a new line.
fn extend(request: Request, targets: Targets, draft: Draft, start: Size, end: Size) -> Draft {
  proved require rules.are_limits_usable(request.words, request.options)
  proved require draft.is_sound(start, request) and request.may_break(end)
  proved require start < end <= request.words.size == targets.word_count()
  proved require targets.are_for(request.words, request.frame, request.options)
  proved require rules.is_large_enough(request, start, end)
  proved require rules.skips_no_new_line(request.words, start, end)
  claim result.is_sound(end, request)
  claim result.breaks() == draft.breaks() + [end]
  claim identical(result.height, rules.bottom_under(request, draft.height, start, end))

  strip = request.strip(start, end) else panic("a chosen line is allowed")
  spec line = strip.place(draft.height, request.options)
  proof blocks.one_more_line(draft.all_lines(), draft.height, line, request)
  next = draft.followed_by(strip, targets.line_cost(strip, request.frame), request.options)
  proof scores.one_more_line(draft, next, strip, request)
  next
}
