// Shows that the search never loses the shortest way to set the words that it has come to.

import ./blocks
import ../beam { Choice }
import ../drafts { Draft }
import ../headline { Line }
import ../request { Request }
import ../rules { bottom_of }

// No way to set the first `end` words is shorter than all of these drafts.
pub spec fn has_shortest(drafts: [Draft], end: Int, request: Request) -> Bool {
  opaque

  every lines: List<Line> {
    if rules.is_block(lines, end, bottom_of(lines), request) {
      any draft in drafts { draft.height <= bottom_of(lines) }
    }
  }
}

// However a line is added to an earlier draft, one of the new drafts is no taller.
pub spec fn keeps_shortest(built: [Draft], drafts_by_end: [List<Draft>], request: Request) -> Bool {
  every other: Choice {
    if other.is_allowed(request, drafts_by_end) {
      any draft in built { draft.height <= other.height(request, drafts_by_end) }
    }
  }
}

pub proof fn one_more_word(built: [Draft], drafts_by_end: [List<Draft>], request: Request) {
  require 1 <= drafts_by_end.size <= request.words.size, beam.have_heights(drafts_by_end)
  require every end, drafts in drafts_by_end { has_shortest(drafts, end, request) }
  require if rules.is_between_phrases(request, drafts_by_end.size) {
    keeps_shortest(built, drafts_by_end, request)
  }

  claim has_shortest(built, drafts_by_end.size, request)

  prove every lines: List<Line> {
    if rules.is_block(lines, drafts_by_end.size, bottom_of(lines), request) {
      any draft in built { draft.height <= bottom_of(lines) }
    }
  } by {
    is_matched(lines, built, drafts_by_end, request)
  }
}

// Some draft is no taller than the block's other lines, and the same last line can go under it.
proof fn is_matched(lines: [Line], built: [Draft], drafts_by_end: [List<Draft>], request: Request) {
  require 1 <= drafts_by_end.size <= request.words.size, beam.have_heights(drafts_by_end)
  require every end, drafts in drafts_by_end { has_shortest(drafts, end, request) }
  require if rules.is_between_phrases(request, drafts_by_end.size) {
    keeps_shortest(built, drafts_by_end, request)
  }

  require rules.is_block(lines, drafts_by_end.size, bottom_of(lines), request)
  claim any draft in built { draft.height <= bottom_of(lines) }

  blocks.one_less_line(lines, drafts_by_end.size, bottom_of(lines), request)
  above = lines[..lines.size - 1]
  start = lines[lines.size - 1].start
  prove has_shortest(drafts_by_end[start], start, request)
  prove any draft in drafts_by_end[start] { draft.height <= bottom_of(above) }
  if drafts_by_end[start].find_where(draft => draft.height <= bottom_of(above)) is some(index) {
    choice = Choice { start, index }
    prove choice.is_allowed(request, drafts_by_end)
    lower_stays_lower(
      request,
      drafts_by_end[start][index].height,
      bottom_of(above),
      start,
      drafts_by_end.size,
    )
    prove choice.height(request, drafts_by_end) <= bottom_of(lines)
  }
}

proof fn lower_stays_lower(request: Request, a: F64, b: F64, start: Int, end: Int) {
  require 0.0 <= a <= b, 0 <= start < end <= request.words.size
  claim rules.bottom_under(request, a, start, end) <= rules.bottom_under(request, b, start, end)
}
