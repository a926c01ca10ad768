// Builds a long output from pieces, on several cores.
//
// The pieces are made in waves, into buffers that stay in the cache. One core appends the last
// wave's while the others make the next, so the output is written just once, and is never zeroed.

// Threads only pay for a text of at least this size.
pub const min_parallel_size = 256 << 10

// How much of the input goes into one piece.
pub const piece_size = 32 << 10

const pieces_per_wave = 32

data Piece { bytes: List<u8> = [], is_made: Bool = true }

// Appends pieces 0 to `count - 1`. `make` appends one to an empty list, and returns whether it
// could. If it can't, this returns false, and may have appended some of the earlier pieces.
pub fn append_all(
  edit out: List<u8>,
  count: Size,
  make: pure fn(Size, edit List<u8>) -> Bool,
) -> Bool {
  wave_count = count.ceil_div(pieces_per_wave)
  var waves = List.filled(2, List.filled(pieces_per_wave, Piece {}))
  made_count = waves.pipeline(
    wave_count,
    (number, edit wave) => {
      wave.parallel_each((k, edit piece) => {
        index = number * pieces_per_wave + k
        piece.bytes.clear()
        piece.is_made = index >= count or make(index, edit piece.bytes)
      })

      wave.all(piece => piece.is_made)
    },
    (_, edit wave) => {
      for piece in wave { out.extend(piece.bytes) }
    },
  )

  made_count == wave_count
}
