// The names of species, layers and transects, and when two spellings are the same name.
import unicode

// Names are compared by `key`, and shown by `text`.
pub type Name { pub readonly key: Text, pub readonly text: Text }

// Trims the text, and leaves one plain space between its words.
pub fn tidy(text: Str) -> Text { unicode.words(text).join(" ") }

// Returns none if there's no letter or digit, as in a dash that stands for "nothing here".
pub fn Name.read(typed: Str) -> Name? {
  visible = without_invisibles(typed)
  key = key_of(visible)
  if not is_name(visible, key) { return none }
  Name { key, text: tidy(typed) }
}

// A letter or a digit has to be in what was typed, and still be in the key. Either alone can
// mislead: Unicode calls the quote "ʼ" a letter, and the key has "ι" for the accent U+0345.
fn is_name(visible: Str, key: Str) -> Bool {
  has_letter_or_digit(visible) and has_letter_or_digit(key)
}

fn has_letter_or_digit(text: Str) -> Bool {
  for c in text.chars {
    if unicode.is_letter(c) or unicode.is_digit(c) { return true }
  }

  false
}

// The first run of letters, as the key spells it. That's "poa" for "2 (Poa) annua".
pub fn Name.first_word(self) -> Str {
  (_, from_word) = unicode.split_prefix_where(@key, c => not unicode.is_letter(c))
  (word, _) = unicode.split_prefix_where(from_word, c => unicode.is_letter(c) or is_accent(c))
  word
}

// A name's key, with the words that place it in an index. Entries compare word by word, with a sign
// passed over as if it were a space, and the whole key settles names that differ only in signs.
pub data IndexEntry { words: Text, key: Text }

pub IndexEntry is Ordered

pub fn index_entry(key: Str) -> IndexEntry {
  claim result.key == key

  var words = ""
  for piece in key.split(' ') {
    if unicode.trim_where(piece, unicode.is_punctuation_or_symbol).is_empty() { continue }

    // A space sorts before all that's in a word, so "po zea" comes before "poa".
    words.add(piece)
    words.push(' ')
  }

  IndexEntry { words, key }
}

fn is_accent(c: Char) -> Bool {
  unicode.category(c) is :nonspacing_mark | :spacing_mark | :enclosing_mark
}

// A difference that nobody can see mustn't let a duplicate through.
fn without_invisibles(typed: Str) -> Text {
  var visible = ""
  for c in typed.chars {
    if not unicode.is_default_ignorable(c) { visible.push_char(c) }
  }

  visible
}

// Each step takes away one kind of difference, and its comment says why it can't come sooner.
fn key_of(visible: Str) -> Text {
  caseless = unicode.name_key(visible)

  // After case, or a narrow voicing mark would become an accent and move in among a letter's own.
  usual = map_chars(caseless, usual_width)

  // After case and widths, which leave "İ" and its wide form as a plain "i" and a dot.
  one_i = merge_turkish_i(usual)

  // After widths and the i, which leave accents to join to their letters, as "ｶﾞ" becomes "ガ".
  joined = unicode.nfc(one_i)

  // After the accents are joined, so that an "s" and a comma below are seen as "ș".
  plain = map_chars(joined, plain_form)

  // After the plain forms, which turn some letters into signs, and some signs into spaces.
  spaced = space_evenly(plain)

  // After spacing, which leaves just one plain space to look for.
  join_strokes(spaced)
}

fn map_chars(text: Str, change: fn(Char) -> Char) -> Text {
  var changed = ""
  for c in text.chars { changed.push_char(change(c)) }
  changed
}

// The usual character for a fullwidth or a halfwidth form. NFKC of a whole name would also make
// "①" into "1", so it's only used on these.
fn usual_width(c: Char) -> Char {
  match c {
    // NFKC goes too far with Hangul, to letters that join into syllables, and with the macron.
    '\u{ffa1}'..='\u{ffbe}' => in_step(c, '\u{ffa1}', 'ㄱ')
    '\u{ffc2}'..='\u{ffc7}' => in_step(c, '\u{ffc2}', 'ㅏ')
    '\u{ffca}'..='\u{ffcf}' => in_step(c, '\u{ffca}', 'ㅕ')
    '\u{ffd2}'..='\u{ffd7}' => in_step(c, '\u{ffd2}', 'ㅛ')
    '\u{ffda}'..='\u{ffdc}' => in_step(c, '\u{ffda}', 'ㅡ')
    '\u{ffe3}' => '¯'
    '\u{ff01}'..='\u{ffee}' => unicode.nfkc("{c}").char_list()[0]
    else => c
  }
}

// The character that's as far after `usual_first` as `c` is after `first`.
fn in_step(c: Char, first: Char, usual_first: Char) -> Char {
  Char.of(u32(Int(usual_first) + Int(c) - Int(first))) else panic("it's a Hangul letter")
}

// Turkish pairs I with ı and İ with i, and other languages pair I with i, so all four are one.
fn merge_turkish_i(caseless: Str) -> Text { caseless.replace("ı", "i").replace("i\u{307}", "i") }

// Pasted text and word processors bring in characters that pass for the keyboard's own.
fn plain_form(c: Char) -> Char {
  match c {
    '\u{2800}' | '\u{fffc}' | '\u{1d159}' => ' '  // symbols that are drawn blank
    '‘' | '’' | '‚' | '\u{201b}' | '‹' | '›' => '\''
    '´' | '`' | '′' | '\u{2b9}' | '\u{2bb}' | '\u{2bc}' => '\''
    '“' | '”' | '„' | '\u{201f}' | '«' | '»' | '\u{2033}' => '"'
    'ș' => 'ş'
    'ț' => 'ţ'
    '\u{2212}' => '-'  // the minus sign
    _ if unicode.category(c) == :dash_punctuation => '-'
    else => c
  }
}

// A numeral is any number but a decimal digit, such as "①", "Ⅱ" or "½". The two are kept apart so
// that "1½" is "1 ½".
type CharKind = space | sign | digit | numeral | letter

fn kind_of(c: Char) -> CharKind {
  if c.is_space() { return :space }
  if unicode.is_punctuation_or_symbol(c) { return :sign }
  match unicode.category(c) {
    :decimal_number => :digit
    :letter_number | :other_number => :numeral
    else => :letter  // An accent goes with its letter.
  }
}

// Puts one space between each word, number or sign and the next, so that "sp.2" and "sp. 2" are
// both "sp . 2".
fn space_evenly(text: Str) -> Text {
  var spaced = "", previous = CharKind.space
  for c in text.chars {
    kind = kind_of(c)
    if kind != :space {
      starts_piece = kind != previous or kind == :sign
      if starts_piece and not spaced.is_empty() { spaced.push(' ') }
      spaced.push_char(c)
    }

    previous = kind
  }

  spaced
}

// A space doesn't count before the stroke U+0338, which joins "=" to make "≠". The new sign then
// needs its own spacing. Dropping that space any sooner would save this work, but would part some
// spellings that have other accents beside the stroke.
fn join_strokes(take spaced: Text) -> Text {
  if not spaced.contains(" \u{338}") { return spaced }
  space_evenly(unicode.nfc(spaced.replace(" \u{338}", "\u{338}")))
}
