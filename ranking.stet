// Picks the arrangements to return, from all that the search found.

import ./headline { Arrangement, Problem }
import ./request { Request }
import ./rules

// Returns up to `count` of those that fit the frame, best first. Fails if none does.
pub fn best_that_fit(take found: List<Arrangement>, request: Request) -> List<Arrangement>
    fails Problem {
  spec frame = request.frame

  proved require found.size >= 1 and rules.have_different_breaks(found)

  // No height or score that's compared is NaN.
  proved require every each in found {
    each.height >= 0.0 and if each.height <= frame.height { each.score >= 0.0 }
  }

  // A refusal names the height of the shortest.
  claim succeeds == any each in old found { each.height <= frame.height }
  claim if fails {
    (fails :too_tall(needed))
      and (any each in old found { each.height == needed })
      and every each in old found { needed <= each.height }
  }

  // Those that are returned are unchanged, and none is there twice.
  claim if succeeds {
    1 <= result.size <= request.options.count and rules.have_different_breaks(result)
  }

  claim if succeeds {
    every each in result {
      each.height <= frame.height and any other in old found { identical(each, other) }
    }
  }

  // They're in order, and the first is the best of all that fit.
  claim if succeeds {
    (every i in 1..result.size { result[i - 1].score <= result[i].score })
      and every each in old found {
        if each.height <= frame.height { result[0].score <= each.score }
      }
  }

  shortest = found.min_by(each => each.height)?.height
    else panic("each word or phrase fits a line of its own, so the search finds an arrangement")
  if shortest > request.frame.height { fail Problem.too_tall(shortest) }

  found.retain(each => each.height <= request.frame.height)
  found.sort_by(each => each.score)
  prove every each in found { found[0].score <= each.score }
  found.truncate(request.options.count)
  found
}
