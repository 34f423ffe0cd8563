// Finds the firm's caution words among those that an excerpt cuts.
import unicode

// Returns them in the caution list's order.
pub fn cautions_cut(words: [Text], ticks: [Bool], cautions: [Text]) -> List<Text> {
  require ticks.size == words.size
  claim every caution: Text {
    result.has(caution) == (cautions.has(caution) and cuts(words, ticks, caution))
  }

  var cut_keys = Set<Text>()
  for at, word in words {
    invariant every key: Text {
      cut_keys.has(key) == any done in 0..at { not ticks[done] and keys_in(words[done]).has(key) }
    }

    if ticks[at] { continue }
    for key in keys_in(word) { cut_keys.add(key) }
  }

  cautions.filter(caution => has_match(cut_keys, key_of(caution)))
}

fn has_match(keys: Set<Text>, wanted: Str) -> Bool {
  claim result == any key: Text { keys.has(key) and counts_as(key, wanted) }

  keys.has(wanted) or (has_no_edges(wanted) and keys.any(key => key.contains(wanted)))
}

// Some word that isn't ticked counts as this caution word.
pub spec fn cuts(words: [Text], ticks: [Bool], caution: Str) -> Bool {
  any at, word in words {
    ticks.get(at) == false and keys_in(word).any(key => counts_as(key, key_of(caution)))
  }
}

spec fn counts_as(key: Str, wanted: Str) -> Bool {
  opaque

  key == wanted or (has_no_edges(wanted) and key.contains(wanted))
}

// Says for each word whether cutting it would bring a warning.
pub fn flag_cautions(words: [Text], cautions: [Text]) -> List<Bool> {
  wanted = cautions.map(caution => key_of(caution))
  (whole, edgeless) = (Set.of(wanted), wanted.filter(key => has_no_edges(key)))
  words.map(word => {
    keys_in(word).any(key => whole.has(key) or edgeless.any(part => key.contains(part)))
  })
}

// Returns the words without their punctuation, so "(fine—except" has "fine" and "except".
pub fn bare_words(text: Str) -> List<Text> {
  var found = List<Text>()
  for part in unicode.split_where(text, c => not unicode.is_word_char(c) and not is_apostrophe(c)) {
    // An emoji can end in an invisible mark, which would pass for the next word's first letter.
    bare = unicode.trim_where(part, c => is_apostrophe(c) or is_invisible(c))
    if not bare.is_empty() { found.push(bare) }
  }

  found
}

// "Didn't", "didn’t", "didnt" and "𝗱𝗶𝗱𝗻𝘁" all have one key.
pub fn key_of(bare: Str) -> Text {
  letters = without(bare, is_apostrophe)
  if letters.is_ascii() {
    unicode.name_key(letters)
  } else {
    // Turkish pairs İ with i, and I with ı, so all four have to match.
    unicode.name_key(unicode.nfkc(letters)).replace("i\u{307}", "i").replace("ı", "i")
  }
}

// A word also counts as each of its parts, and as any two that an apostrophe joins. So "nothing's"
// has "nothing", and "wouldn't've" has "wouldn't".
fn keys_in(word: Str) -> List<Text> {
  // An invisible character may divide two words, or be inside one, as a soft hyphen is.
  var readings = bare_words(word)
  if word.chars.any(is_invisible) { readings.append(bare_words(without(word, is_invisible))) }

  var keys = List<Text>()
  for bare in readings {
    keys.push(key_of(bare))
    for run in unicode.split_where(bare, is_divider) {
      parts = unicode.split_where(run, is_apostrophe).filter(part => not part.is_empty())
      for at, part in parts {
        if part != bare { keys.push(key_of(part)) }
        if at > 0 { keys.push(key_of(parts[at - 1] + part)) }
      }
    }
  }

  keys
}

fn without(text: Str, is_dropped: fn(Char) -> Bool) -> Text {
  var rest = ""
  for c in text.chars {
    if not is_dropped(c) { rest.push_char(c) }
  }

  rest
}

// Unicode lets these be part of a word, but another word can stand right beside them. The last two
// are in the emoji ℹ️ and 1️⃣.
fn is_divider(c: Char) -> Bool { is_unspaced(c) or c is '0'..='9' | 'ℹ' | '\u{20e3}' }

// Nothing shows where such a word begins or ends, so it counts wherever its letters come.
fn has_no_edges(key: Str) -> Bool { key.chars.any(is_unspaced) }

// The scripts that put no spaces between words: Thai and Lao, Burmese, Khmer, kana, and Chinese.
fn is_unspaced(c: Char) -> Bool {
  Int(c) is 0xe00..=0xeff | 0x1000..=0x109f | 0x1780..=0x17ff | 0x3040..=0x30ff | 0xff66..=0xff9f
    | 0x3400..=0x9fff | 0xf900..=0xfaff | 0x20000..=0x3ffff
}

fn is_invisible(c: Char) -> Bool { unicode.is_default_ignorable(c) }
fn is_apostrophe(c: Char) -> Bool { c is '\'' | '’' | '‘' | 'ʼ' | '´' | '`' | '＇' | '′' | '‛' }
