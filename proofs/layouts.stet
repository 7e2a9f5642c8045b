// Shows that the rules about each word follow from those about the lines that hold them.

import ./ink
import ./new_lines
import ../headline { Arrangement }
import ../request { Request }
import ../rules

pub proof fn keep_each_word(arrangements: [Arrangement], request: Request) {
  require every each in arrangements { rules.is_laid_out(each, request) }

  claim every each in arrangements {
    rules.is_ink_inside(each.lines, request.words, request.frame)
      and rules.is_ink_apart(each.lines, request.words, request.frame, each.gap)
  } by {
    ink.stays_in_place(each, request)
  }

  claim every each in arrangements { rules.keeps_own_limits(each.lines, request.words) }

  claim every each in arrangements { rules.has_new_lines(each.lines, request.words) } by {
    new_lines.all_are_there(each, request)
  }
}
