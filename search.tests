import ./headline { Count, Frame, Options, Word }

type Width = Int where 1 <= it <= 9
type Widths = List<Width> where 1 <= it.size <= 9

// Counts the ways to set the words from `start` on under a draft of this height, above `floor`.
fn ways_to_finish(request: Request, start: Size, height: F64, floor: F64) -> Int {
  if height > floor { return 0 }
  if start == request.words.size { return 1 }
  var ways = 0
  for end in start + 1..=request.words.size {
    strip = request.strip(start, end) else continue
    ways += ways_to_finish(request, end, strip.place(height, request.options).bottom, floor)
  }

  ways
}

// This is what keeps the work in proportion to the answer, however large `count` and `breadth` are.
// The outlook's bands allow for one 2048th of the frame for each line, and one more.
test "every draft that's kept can be finished in about the frame's height, except the shortest" (
  widths: Widths,
  height: u8,
  count: Count,
  breadth: Count,
) {
  words = widths.map(width => Word { width: F64(width), space: 1.0, ascent: 1.0, descent: 0.0 })
  frame = Frame { width: 60.0, height: 1.0 + F64(height) }
  request = Request { words, phrases: [], frame, options: Options { count, breadth, gap: 1.0 } }
  targets = Targets.new(words, frame, request.options)
  outlook = Outlook.new(request, targets)
  floor = frame.height * (1.0 + F64(words.size + 1) / 2048.0)
  var drafts_by_end: List<List<Draft>> = [[Draft.empty()]]
  for end in 1..=words.size {
    drafts = next_drafts(request, targets, outlook, drafts_by_end)
    expect drafts.count(draft => ways_to_finish(request, end, draft.height, floor) == 0) <= 1
    drafts_by_end.push(drafts)
  }
}
