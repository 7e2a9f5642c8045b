// Measures words in the capitals of DejaVu Sans Bold. A real program would ask its text engine.

import headline { Word }

pub const family = "DejaVu Sans, Verdana, sans-serif"

const units_per_em = 2048.0
const space_width = 713.0

// Each character's width, and how far its ink reaches above and below the baseline.
const glyphs: List<(Char, Int, Int, Int)> = [
  ('A', 1585, 1493, 0),
  ('B', 1561, 1493, 0),
  ('C', 1503, 1520, 29),
  ('D', 1700, 1493, 0),
  ('E', 1399, 1493, 0),
  ('F', 1399, 1493, 0),
  ('G', 1681, 1520, 29),
  ('H', 1714, 1493, 0),
  ('I', 762, 1493, 0),
  ('J', 762, 1493, 410),
  ('K', 1587, 1493, 0),
  ('L', 1305, 1493, 0),
  ('M', 2038, 1493, 0),
  ('N', 1714, 1493, 0),
  ('O', 1741, 1520, 29),
  ('P', 1501, 1493, 0),
  ('Q', 1741, 1520, 299),
  ('R', 1577, 1493, 0),
  ('S', 1475, 1520, 29),
  ('T', 1397, 1493, 0),
  ('U', 1663, 1493, 29),
  ('V', 1585, 1493, 0),
  ('W', 2259, 1493, 0),
  ('X', 1579, 1493, 0),
  ('Y', 1483, 1493, 0),
  ('Z', 1485, 1493, 0),
  ('0', 1425, 1520, 29),
  ('1', 1425, 1493, 0),
  ('2', 1425, 1520, 0),
  ('3', 1425, 1520, 29),
  ('4', 1425, 1493, 0),
  ('5', 1425, 1493, 29),
  ('6', 1425, 1518, 29),
  ('7', 1425, 1493, 0),
  ('8', 1425, 1520, 29),
  ('9', 1425, 1518, 29),
  ('.', 778, 387, 0),
  (',', 778, 387, 291),
  (':', 819, 1120, 0),
  (';', 819, 1120, 291),
  ('!', 934, 1493, 0),
  ('?', 1188, 1520, 0),
  ('-', 850, 735, -444),
  ('&', 1786, 1520, 29),
  ('\'', 627, 1493, -938),
]

// Measures at a font size of 1, so that a line's scale is its font size. Returns none if the text
// is empty, or has a character that isn't in the table.
pub fn measure(text: Str, weight: headline.Positive) -> Word? {
  if text.is_empty() { return none }
  var found = List<(Char, Int, Int, Int)>()
  for char in text.chars { found.push(try glyphs.first_where(glyph => glyph.0 == char)) }
  Word {
    width: F64(found.sum(glyph => glyph.1)) / units_per_em,
    space: space_width / units_per_em,
    ascent: F64(try found.map(glyph => glyph.2).max()) / units_per_em,
    descent: F64(try found.map(glyph => glyph.3).max()) / units_per_em,
    weight,
  }
}
