// A code says how each byte is written. It's what a scheme's rules come down to.

// `spellings[byte]` is the byte's replacement if it's reserved, and otherwise the byte itself.
pub data Code { spellings: List<List<u8>> } where spellings.size == 256

// Returns the code that reserves nothing.
pub fn Code.new() -> Code { Code { spellings: List.filled_by(256, byte => [u8(byte)]) } }

pub fn Code.spelling(self, byte: u8) -> [u8] { @spellings[byte] }
