// What the caller asked for, and which lines that allows.

import ./headline { Frame, Options, Phrase, Word }

pub data Request { words: [Word], phrases: [Phrase], frame: Frame, options: Options }

// Whether a line may end just before words[at], and another start there.
pub fn Request.may_break(self, at: Size) -> Bool {
  not @phrases.any(phrase => phrase.start < at < phrase.end)
}
