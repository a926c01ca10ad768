// Builds a long output from pieces, on several cores.
//
// The pieces are made in waves, into buffers that stay in the cache. One core appends the last
// wave's while the others make the next, so the output is written just once, and is never zeroed.

// Threads only pay for a text of at least this size.
pub const min_parallel_size = 256 << 10

// How much of the input goes into one piece.
pub const piece_size = 32 << 10

const pieces_per_wave = 32

data Piece { bytes: List<u8> = [], is_made: Bool = true }

// What the pieces are made from. It isn't a closure, since that couldn't claim what it makes.
pub trait Source {
  count(self) -> Size
    claim every index: Size { @has_piece(index) == (index < result) }

  spec has_piece(self, index: Int) -> Bool

  // Whether these bytes are what the first `count` pieces should come to.
  spec is_start(self, count: Int, bytes: [u8]) -> Bool

  // Appends a piece to an empty list, and returns whether it could.
  pure make(self, index: Size, edit bytes: List<u8>) -> Bool
    proved require @has_piece(index), bytes.is_empty()
    claim if result { is_piece(self, index, bytes) }
    claim result or @may_fail()

  // Whether `make` may return false.
  spec may_fail(self) -> Bool
}

// Appends all of the pieces. If one can't be made, this returns false, and may have appended some
// of the earlier ones.
pub fn append_all<S: Source>(edit out: List<u8>, source: S) -> Bool {
  proved require source.is_start(0, [])
  claim (old out).is_prefix_of(out), result or source.may_fail()
  claim if result { source.is_start(source.count(), out[(old out).size..]) }

  wave_count = source.count().ceil_div(pieces_per_wave)
  var waves = List.filled(2, [Piece {}; pieces_per_wave])
  made_count = waves.pipeline(
    wave_count,
    (number, edit wave) => make_wave(source, number * pieces_per_wave, edit wave),
    (number, edit wave) => {
      invariant (old out).is_prefix_of(out)
      invariant source.is_start(
        min(number * pieces_per_wave, source.count()),
        out[(old out).size..],
      )

      spec first = number * pieces_per_wave
      prove is_wave(source, first, wave)
      for k, piece in wave {
        invariant (old out).is_prefix_of(out)
        invariant source.is_start(min(first + k, source.count()), out[(old out).size..])

        spec before = out[(old out).size..]
        out.extend(piece.bytes)
        prove out[(old out).size..] == before + piece.bytes
      }

      prove source.is_start(
        min((number + 1) * pieces_per_wave, source.count()),
        out[(old out).size..],
      )
    },
  )

  made_count == wave_count
}

// Makes the pieces from `first` on, and returns whether it could. Any past the last are empty.
fn make_wave<S: Source>(source: S, first: Size, edit wave: [Piece; pieces_per_wave]) -> Bool {
  claim result or source.may_fail()
  claim if result { is_wave(source, first, wave) }

  wave.parallel_each((k, edit piece) => {
    index = first + k
    piece.bytes.clear()
    piece.is_made = index >= source.count() or source.make(index, edit piece.bytes)
  })

  wave.all(piece => piece.is_made)
}

// The rest of this file is only for the proofs.

spec fn is_wave<S: Source>(source: S, first: Int, wave: [Piece]) -> Bool {
  every k, piece in wave {
    if first + k < source.count() {
      is_piece(source, first + k, piece.bytes)
    } else {
      piece.bytes.is_empty()
    }
  }
}

// These bytes are the right ones to follow the pieces before them.
pub spec fn is_piece<S: Source>(source: S, index: Int, bytes: [u8]) -> Bool {
  every before: List<u8> {
    if source.is_start(index, before) { source.is_start(index + 1, before + bytes) }
  }
}
