// Short texts that are kept in one integer, so that they can be written or compared in one step.

// Up to 7 bytes, with their count in the top one.
pub type Word = u64

pub fn word_of(text: Str) -> Word { text.bytes.load_le64_padded() | (u64(text.size) << 56) }

pub spec fn byte_of(word: u64, at: Int) -> u8 {
  if 0 <= at < 8 { u8.wrap(word >> (8 * at)) } else { 0 }
}

pub spec fn text_of(word: Word) -> [u8] {
  opaque

  claim result.size == min(Int(word >> 56), 7)
  claim every at in 0..result.size { result[at] == byte_of(word, at) }

  [
    byte_of(word, 0),
    byte_of(word, 1),
    byte_of(word, 2),
    byte_of(word, 3),
    byte_of(word, 4),
    byte_of(word, 5),
    byte_of(word, 6),
  ][..min(Int(word >> 56), 7)]
}

// Tables of words are tested with this as they're built.
pub fn spells(word: Word, text: [u8]) -> Bool {
  claim if result { text_of(word) == text and word >> 56 <= 7 }

  text.size <= 7
    and word >> 56 == text.size
    and every at in 0..text.size { u8.wrap(word >> (8 * at)) == text[at] }
}
