// A draft is an arrangement of the text's first few words, which grows a line at a time.

import ./headline { Line, Options }
import ./strips { Strip }

// Drafts that start alike share those lines, so adding a line doesn't copy the ones above it.
type Lines = empty | more(Frozen<Lines>, Line)

// The cost is the sum of the lines' costs.
pub type Draft { lines: Frozen<Lines>, pub readonly height: F64, pub readonly cost: F64 }

pub fn Draft.empty() -> Draft {
  Draft { lines: Frozen.of(Lines.empty), height: 0.0, cost: 0.0 }
}

pub fn Draft.followed_by(self, strip: Strip, cost: F64, options: Options) -> Draft {
  line = strip.place(@height, options)
  Draft { lines: Frozen.of(Lines.more(@lines, line)), height: line.bottom, cost: @cost + cost }
}

pub fn Draft.line_list(self) -> List<Line> { listed(@lines) }

fn listed(lines: Lines) -> List<Line> {
  :more(above, last) = lines else return []
  var list = listed(above)
  list.push(last)
  list
}
