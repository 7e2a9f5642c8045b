// Shows that if no line skips a new line, then each one is there, so none can be inside a phrase.

import ../headline { Arrangement, Line }
import ../request { Request }
import ../rules

pub proof fn all_are_there(arrangement: Arrangement, request: Request) {
  require rules.is_in_frame(arrangement, request)

  spec lines = arrangement.lines
  claim rules.has_new_lines(lines, request.words)

  prove every at, word in request.words {
    if word.starts_line {
      any line in lines { line.start == at }
    }
  } by {
    starts_some_line(at, lines, lines.size - 1, request)
  }
}

pub proof fn phrase_rules_out_every_way(word: Int, request: Request) {
  require rules.is_break_in_phrase(request, word)
  claim rules.has_no_way(request)

  prove every lines: List<Line> { not rules.is_way(lines, request) } by {
    if rules.is_way(lines, request) { starts_some_line(word, lines, lines.size - 1, request) }
  }
}

// Looks for the word in lines[at], and then in those above it.
proof fn starts_some_line(word: Int, lines: [Line], at: Int, request: Request) {
  require 0 <= word < request.words.size, 0 <= at < lines.size, word < lines[at].end
  require every line in lines { rules.is_sound_line(line, request) }
  require lines[0].start == 0, every i in 1..lines.size { lines[i].start == lines[i - 1].end }
  decreases at
  claim if request.words[word].starts_line {
    (any line in lines { line.start == word }) and rules.is_between_phrases(request, word)
  }

  if word < lines[at].start { starts_some_line(word, lines, at - 1, request) }
}
