// Which texts can go in a line of the protocol.
import unicode

// A name that goes in a request or a reply as one word.
pub type Word = Text
  where 1 <= it.size <= 32 and it.bytes.all(is_word_byte),
    "must be 1 to 32 letters, digits, '-' or '_'"

fn is_word_byte(byte: u8) -> Bool { byte.is_letter() or byte.is_digit() or byte is '-' | '_' }

pub fn is_one_line(text: Str) -> Bool {
  text == unicode.trim(text) and not text.chars.any(char => char.is_unsafe_to_print())
}
