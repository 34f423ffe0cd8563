// Helpers for the tests here and in src/. Those that need a server are in src/helpers/.
import time
import ./cutting { Piece }

// Reads a pattern such as "+--+", in which a plus keeps a word and a minus cuts it.
pub fn ticks(pattern: Str) -> List<Bool> { pattern.bytes.map(sign => sign == '+') }

pub fn as_text(pieces: [Piece]) -> Text {
  pieces.map(piece => if piece is :word(text) { Text(text) } else { Text("[…]") }).join(" ")
}

pub fn moment(text: Str) -> Moment { time.parse(text) else panic("not a timestamp") }

// The first and last of each run of Unicode's Cc, White_Space and Default_Ignorable_Code_Point.
pub const blank_runs: List<(u32, u32)> = [
  (0x0, 0x20), (0x7f, 0xa0), (0xad, 0xad), (0x34f, 0x34f), (0x61c, 0x61c), (0x115f, 0x1160),
  (0x1680, 0x1680), (0x17b4, 0x17b5), (0x180b, 0x180f), (0x2000, 0x200f), (0x2028, 0x202f),
  (0x205f, 0x206f), (0x3000, 0x3000), (0x3164, 0x3164), (0xfe00, 0xfe0f), (0xfeff, 0xfeff),
  (0xffa0, 0xffa0), (0xfff0, 0xfff8), (0x1bca0, 0x1bca3), (0x1d173, 0x1d17a), (0xe0000, 0xe0fff),
]
