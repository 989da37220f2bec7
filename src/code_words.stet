// Tells a line of code from a line of prose by its words.
import unicode
import ./markers
import ./wording

// How many of a line's words are of each sort. Names are those such as a.txt, max_size or 12.
data Census {
  plain: Int = 0,
  names: Int = 0,
  symbols: Int = 0,
  connectives: Int = 0,
  articles: Int = 0,
}

const leading_punctuation = ascii_set(`("'[*_`)
const trailing_punctuation = ascii_set(`)"']*_.,;:!?`)
const operators = ascii_set("=()[]\{}<>|&$;\\")

// Whether the line is code even if it comes in the middle of a sentence.
pub fn is_statement(text: Str) -> Bool {
  words = text.words_n(4)
  [first, ..] = words else return false
  if text.ends_with("\\")
      or text.ends_with("\{")
      or first.starts_with("}")
      or first is "$" | "//" | "/*" {
    return true
  }

  if first is "#include" | "#define" | "#if" | "#ifdef" | "#ifndef" | "#endif" { return true }
  if text is "pass" | "break" | "continue" | "else:" | "try:" | "finally:" { return true }
  if wording.ends_sentence(text) { return false }
  if words.size == 2 and first is "import" | "return" and not wording.dangles(text) { return true }

  census = census_of(text)
  is_wordy = census.connectives > 0
    and census.plain >= 5
    and census.plain > 2 * (census.names + census.symbols)
  if text.ends_with(";") { return not is_wordy }
  if text.ends_with(":")
      and first is "if" | "elif" | "for" | "while" | "def" | "class" | "with" | "except" {
    return census.symbols + census.names > 0 and census.articles == 0
  }

  if words.size >= 3 and words[1] is "=" | ":=" | "+=" | "-=" { return true }
  if words.size >= 4 and first is "let" | "var" | "const" | "val" and words[2] == "=" {
    return true
  }

  (first == "from" and words.size >= 3 and words[2] == "import")
    or (first is "SELECT" | "INSERT" | "CREATE" | "UPDATE"
      and text.char_list().any(c => c is ',' | '=' | '(' | '*'))
}

// Whether the line is more like code than prose, if nothing around it says which it is.
pub fn resembles_code(text: Str) -> Bool {
  if wording.is_url(text) { return false }
  census = census_of(text)
  others = census.names + census.symbols
  if wording.ends_sentence(text) { return census.symbols > census.plain }
  if census.connectives == 0 and text.bytes.count(byte => byte is '(' | '[') >= 3 { return true }
  if wording.is_capitalized(text)
      and (census.plain > others or markers.is_label(text) and not text.has(' ')) {
    return false
  }

  // Python's operators are English words, but it has no articles.
  if wording.first_word(text) is "return" | "raise" | "assert" | "yield"
      and others >= 2
      and census.articles == 0 {
    return true
  }

  (census.symbols > 0 and census.plain <= 2 * census.symbols)
    or census.plain * 2 < others
    or (others > 0
      and others * 6 >= census.plain
      and census.connectives == 0
      and wording.is_lowercase(text))
}

// Whether the line is prose even if it follows code or is indented like code.
pub fn is_clearly_prose(text: Str) -> Bool {
  census = census_of(text)
  census.plain >= 3
    and (census.connectives > 0 or wording.is_capitalized(text))
    and not is_statement(text)
    and not resembles_code(text)
}

pub fn has_article(text: Str) -> Bool { census_of(text).articles > 0 }

// How many more brackets the line opens than it closes.
pub fn open_brackets(text: Str) -> Int {
  text.bytes.count(byte => byte is '(' | '[' | '{')
    - text.bytes.count(byte => byte is ')' | ']' | '}')
}

// A string counts as one symbol, whatever it says, and so does a closing "<br />". `Inline code`
// counts as one plain word.
fn census_of(text: Str) -> Census {
  var census = Census {}, rest = (wording.through_break_tag(text) else text).trim_start()
  while not rest.is_empty() {
    word = next_token(rest)
    rest = rest[word.size..].trim_start()
    core = word.trim_start_chars(leading_punctuation).trim_end_chars(trailing_punctuation)
    if core.starts_with("`") or core.contains("://") or is_markup(core) {
      census.plain += 1
    } else if word.has('"') and word.has(' ') {
      census.symbols += 1
    } else if is_plain(core) and not word.ends_with("()") {
      census.plain += 1
      if wording.is_connective(core.lower_ascii()) { census.connectives += 1 }
      if core is "the" | "The" | "an" | "we" | "its" { census.articles += 1 }
    } else if is_symbol(core) {
      census.symbols += 1
    } else {
      census.names += 1
    }
  }

  census
}

// Returns the first word, extended to the end of any quotes that open in it.
fn next_token(text: Str) -> Str {
  var at: Size = 0
  while at < text.size and not text[at].is_space() {
    if text[at] is '"' | '`' and text.bytes[at + 1..].find(text[at]) is some(inside) {
      at += inside + 1
    }

    at += 1
  }

  text[..at]
}

// Such as Javadoc's "<p>" and "{@link Name}".
fn is_markup(word: Str) -> Bool {
  word.starts_with("\{@")
    or ["<p>", "<code>", "<c>", "<em>", "<i>", "<b>"].any(tag => word.starts_with(tag))
}

fn is_plain(word: Str) -> Bool {
  not word.starts_with("-")
    and word.char_list().any(c => unicode.is_letter(c))
    and word.char_list()
      .all(c => Int(c) > 127 or unicode.is_letter(c) or c is '0'..='9' | '\'' | '-')
}

fn is_symbol(word: Str) -> Bool {
  is_option = word.starts_with("-") and word.bytes.any(byte => byte.is_letter())
  is_option
    or word.trim_end_chars("(").find_in(operators) is not none
    or (word is not "-" | "--" | "–" | "—"
      and not word.char_list().any(c => markers.is_alphanumeric(c)))
}
