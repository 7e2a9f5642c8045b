// Shows how a block grows by a line.

import ../headline { Line }
import ../request { Request }
import ../rules

pub proof fn one_more_line(lines: [Line], height: F64, line: Line, request: Request) {
  require rules.is_block(lines, line.start, height, request), rules.is_sound_line(line, request)
  require line.top == if line.start == 0 { 0.0 } else { height + request.options.gap }
  claim rules.is_block(lines + [line], line.end, line.bottom, request)

  prove (line.start == 0) == lines.is_empty()
  prove 0.0 <= height <= line.top <= line.bottom
}
