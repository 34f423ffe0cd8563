// Finds the firm's caution words among those that an excerpt cuts.
import unicode

// Returns them in the caution list's order.
pub fn cautions_cut(words: [Text], ticks: [Bool], cautions: [Text]) -> List<Text> {
  require ticks.size == words.size
  claim every caution: Text {
    result.has(caution) == (cautions.has(caution) and cuts(words, ticks, caution))
  }

  var cut_keys = Set<Text>()
  for at, word in words {
    invariant every key: Text {
      cut_keys.has(key) == any done in 0..at { not ticks[done] and keys_in(words[done]).has(key) }
    }

    if ticks[at] { continue }
    for key in keys_in(word) { cut_keys.add(key) }
  }

  cautions.filter(caution => cut_keys.has(key_of(caution)))
}

// Some word that isn't ticked counts as this caution word.
pub spec fn cuts(words: [Text], ticks: [Bool], caution: Str) -> Bool {
  any at, word in words {
    ticks.get(at) == false and keys_in(word).has(key_of(caution))
  }
}

// Says for each word whether cutting it would bring a warning.
pub fn flag_cautions(words: [Text], cautions: [Text]) -> List<Bool> {
  caution_keys = Set.of(cautions.map(caution => key_of(caution)))
  words.map(word => keys_in(word).any(key => caution_keys.has(key)))
}

// Returns the words without their punctuation, so "(fine—except" has "fine" and "except".
pub fn bare_words(text: Str) -> List<Text> {
  var found = List<Text>()
  for part in unicode.split_where(text, c => not unicode.is_word_char(c) and not is_apostrophe(c)) {
    // An emoji can end in an invisible mark, which would pass for the next word's first letter.
    bare = unicode.trim_where(part, c => is_apostrophe(c) or is_invisible(c))
    if not bare.is_empty() { found.push(bare) }
  }

  found
}

// "Didn't", "didn’t", "didnt" and "𝗱𝗶𝗱𝗻𝘁" all have one key.
pub fn key_of(bare: Str) -> Text {
  letters = without(bare, is_apostrophe)
  if letters.is_ascii() {
    unicode.name_key(letters)
  } else {
    unicode.name_key(unicode.nfkc(letters))
  }
}

// A word also counts as what comes before its apostrophe, so "nothing's" has "nothing".
fn keys_in(word: Str) -> List<Text> {
  // An invisible character may divide two words, or be inside one, as a soft hyphen is.
  var readings = bare_words(word)
  if word.chars.any(is_invisible) { readings.append(bare_words(without(word, is_invisible))) }

  var keys = List<Text>()
  for bare in readings {
    (stem, _) = unicode.split_prefix_where(bare, c => not is_apostrophe(c))
    keys.extend([key_of(bare), key_of(stem)])
  }

  keys
}

fn without(text: Str, is_dropped: fn(Char) -> Bool) -> Text {
  var rest = ""
  for c in text.chars {
    if not is_dropped(c) { rest.push_char(c) }
  }

  rest
}

fn is_invisible(c: Char) -> Bool { unicode.is_default_ignorable(c) }
fn is_apostrophe(c: Char) -> Bool { c is '\'' | '’' | '‘' | 'ʼ' | '´' | '`' | '＇' }
