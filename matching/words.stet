// The words of a line or a message. A word is a run of letters, digits and underscores.

// Any character outside ASCII counts as a letter, so a word never ends inside a character.
fn is_word_byte(byte: u8) -> Bool {
  byte.is_letter() or byte.is_digit() or byte == '_' or byte >= 0x80
}

pub fn has_word(line: Str) -> Bool { line.bytes.any(byte => is_word_byte(byte)) }

// Returns a message without its numbers, since the line numbers and lengths that it quotes change
// with any edit. Digits that are part of a name, as in x2, are kept.
pub fn wording(message: Str) -> List<u8> {
  var out = List<u8>()
  for run in message.bytes.chunks_by(byte => is_word_byte(byte)) {
    if run.all(byte => byte.is_digit()) { out.push('#') } else { out.extend(run) }
  }

  out
}
