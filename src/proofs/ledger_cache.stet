// Why no two labels have the same key.
part of ledger_cache

spec fn Key.label_from(self, at: Int) -> [u8] {
  decreases longest_label - at

  if at >= longest_label or @byte(at) == 0 { [] } else { [@byte(at) ^ '\n'] + @label_from(at + 1) }
}

spec fn Key.byte(self, at: Int) -> u8 {
  if 0 <= at < 8 { byte_of(@low, at) } else if 8 <= at < 16 { byte_of(@high, at - 8) } else { 0 }
}

pub proof fn key_keeps_its_label(text: [u8], at: Int, size: u64) {
  require 0 <= at, at + longest_label <= text.size, size <= longest_label
  require every i in at..at + size { text[i] != '\n' }

  spec key = key_of(text.load_le64(at), text.load_le64(at + 8), size)
  claim key.label() == text[at..at + size]

  loaded_word_has_bytes(text, at)
  loaded_word_has_bytes(text, at + 8)
  flipping_is_bytewise(text.load_le64(at))
  flipping_is_bytewise(text.load_le64(at + 8))

  label_is_read_back(key, text[at..at + size], 0)
}

proof fn label_is_read_back(key: Key, label: [u8], from: Int) {
  require 0 <= from <= label.size <= longest_label, not label.has('\n')
  require every at in 0..longest_label { key.byte(at) ^ '\n' == (label.get(at) else '\n') }
  decreases label.size - from

  claim key.label_from(from) == label[from..]

  prove from == longest_label or key.byte(from) ^ '\n' == (label.get(from) else '\n')

  if from < label.size { label_is_read_back(key, label, from + 1) }
}

proof fn flipping_is_bytewise(word: u64) {
  claim every at in 0..8 { byte_of(word ^ line_feeds, at) ^ '\n' == byte_of(word, at) } by bits
}
