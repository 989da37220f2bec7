// What a text's words are, and some facts about them for the proofs.

// The words of all these texts, as white space parts them.
pub spec fn words_in(texts: [[u8]]) -> List<List<u8>> { texts.flat_map(text => text.word_list()) }

pub spec fn is_word(text: [u8]) -> Bool {
  text.size > 0 and every byte in text { not byte.is_space() }
}

pub spec fn is_trimmed(text: [u8]) -> Bool {
  text.size == 0 or not (text[0].is_space() or text[text.size - 1].is_space())
}

pub proof fn words_of_spaces(text: [u8]) {
  require every byte in text { byte.is_space() }
  claim text.word_list().size == 0
}

pub proof fn words_of_word(text: [u8]) {
  require is_word(text)
  claim text.word_list() == [text]
}

// Joining two texts at white space neither makes nor loses a word.
pub proof fn words_join(a: [u8], b: [u8]) {
  require a.size == 0 or b.size == 0 or a[a.size - 1].is_space() or b[0].is_space()
  decreases a.size
  claim (a + b).word_list() == a.word_list() + b.word_list()

  start = a.word_start(0)
  if start < a.size {
    end = a.word_end(start + 1)
    words_join(a[end..], b)
  }
}
