// Which spellings are one name, by examples and then by sweeps of Unicode.

fn key(typed: Str) -> Text { Name.read(typed)?.key else panic("it has letters") }

const single_quotes = "'‘’‚\u{201b}‹›´′\u{ff07}`\u{2b9}\u{2bb}\u{2bc}"
  + "\u{ff40}"                 // the fullwidth backtick
  + "\u{374}\u{1fef}\u{1ffd}"  // Greek signs that Unicode itself counts as ʹ, ` and ´

const double_quotes = "\"“”„\u{201f}«»\u{2033}\u{ff02}"

test "case, spacing, invisible marks and how an accent was typed don't make a new name" {
  typed = each("ISOËTES lacustris", " Isoe\u{308}tes \t\u{a0}lacustris ", "Isoëtes lacus\u{ad}tris")
  expect Name.read(typed)?.key == "isoëtes lacustris"
}

expect Name.read("  Poa   annua ")?.text == "Poa annua"
expect Name.read(each("", " ", "-", "?", "\u{200b}", "\u{345}")) is none

test "case is ignored where a capital has no one lower-case letter" {
  (small, capitals) = each(("Straußgras", "STRAUSSGRAS"), ("βάτος", "ΒΆΤΟΣ"))
  expect Name.read(small)?.key == Name.read(capitals)?.key
}

test "another letter, number or sign, or two words run together, makes another name" {
  other = each("Carex sp. 3", "Carex sp 2", "Carexsp. 2", "Cárex sp. 2", "Carex sp. 22", "Carex")
  expect Name.read(other) is some(name) and name.key != Name.read("Carex sp. 2")?.key
}

test "a space beside a sign, or between a word and a number, doesn't make a new name" {
  pieces = [
    each("Salix", "мох", "é", "बाँसी", "12", ".", "×", "-", "(", "'"),
    each("sp", "2", "?", "+"),
  ]
  is_word = pieces.map(piece => piece.char_list().any(unicode.is_letter))
  is_number = pieces.map(piece => piece.to_u64() is not none)

  // Only here does the space say something: "Plot 1 12" isn't "Plot 11 2".
  is_needed = (is_word[0] and is_word[1]) or (is_number[0] and is_number[1])
  spaced = Name.read("Poa {pieces[0]} {pieces[1]}") else panic("it has letters")
  joined = Name.read("Poa {pieces[0]}{pieces[1]}") else panic("it has letters")
  expect (spaced.key != joined.key) == is_needed
}

test "blanks, dashes and quotes each make one name, however they were typed" {
  kinds = [
    " \u{a0}\u{2007}\u{202f}\u{3000}\u{2800}\u{fffc}\u{1d159}",
    "-\u{2010}\u{2011}\u{2012}\u{2013}\u{2014}\u{2212}\u{fe63}\u{ff0d}",
    single_quotes,
    double_quotes,
  ]
  (a_kind, b_kind) = (each(kinds), each(kinds))
  for a in a_kind.chars {
    for b in b_kind.chars {
      expect (Name.read("cat{a}s ear{a}")?.key == Name.read("cat{b}s ear{b}")?.key)
        == (a_kind == b_kind)
    }
  }
}

// Every character that Unicode gives a meaning.
fn characters() -> List<Char> {
  var all = List<Char>()
  for code in 0..0x110000 {
    c = Char.of(u32(code)) else continue
    if unicode.category(c) is not :unassigned | :private_use { all.push(c) }
  }

  all
}

test "every letter is the same name as its capital and its small form" {
  for code in 0..0x20000 {
    c = Char.of(u32(code)) else continue
    if not (unicode.is_upper(c) or unicode.is_lower(c)) { continue }
    if c == '\u{345}' { continue }  // This has a case, but it's an accent and not a letter.
    for accent in ["", "\u{301}"] {
      key = Name.read("Poa {c}{accent}")?.key
      for other in [unicode.upper_char(c), unicode.lower_char(c), unicode.title_char(c)] {
        expect Name.read("Poa {other}{accent}")?.key == key
      }
    }
  }
}

test "each quote is the same as all of its kind, and as no other character" {
  (single, double) = (key("cat's"), key("cat\"s"))
  var singles = Set<Char>(), doubles = Set<Char>()
  for c in characters() {
    typed = key("cat{c}s")
    if typed == single { singles.add(c) }
    if typed == double { doubles.add(c) }
  }

  expect singles == Set.of(single_quotes.char_list())
  expect doubles == Set.of(double_quotes.char_list())
}

test "a quote is a sign however it's typed, so it's neither a name nor part of a word" {
  quote = each((single_quotes + double_quotes).char_list())
  expect Name.read("{quote}{quote}") is none
  expect key("Rosa {quote} Peace {quote}") == key("Rosa{quote}Peace{quote}")
  expect Name.read("{quote}Peace{quote}s")?.first_word() == "peace"
}

// Every <wide> and <narrow> mapping in UnicodeData.txt. Each row has the code of a run's first
// form, and the usual characters for that run.
const width_mappings: List<(Int, Text)> = [
  (0x3000, " "),
  (0xff01, "!\"#$%&'()*+,-./0123456789:;<=>?@ABCDEFGHIJKLMNOPQRSTUVWXYZ[\\]^_`"),
  (0xff41, "abcdefghijklmnopqrstuvwxyz\{|}~⦅⦆"),
  (0xff61, "。「」、・ヲァィゥェォャュョッーアイウエオカキクケコサシスセソ"),
  (0xff80, "タチツテトナニヌネノハヒフヘホマミムメモヤユヨラリルレロワン\u{3099}\u{309a}"),
  (0xffa0, "\u{3164}ㄱㄲㄳㄴㄵㄶㄷㄸㄹㄺㄻㄼㄽㄾㄿㅀㅁㅂㅃㅄㅅㅆㅇㅈㅉㅊㅋㅌㅍㅎ"),
  (0xffc2, "ㅏㅐㅑㅒㅓㅔ"),
  (0xffca, "ㅕㅖㅗㅘㅙㅚ"),
  (0xffd2, "ㅛㅜㅝㅞㅟㅠ"),
  (0xffda, "ㅡㅢㅣ"),
  (0xffe0, "¢£¬¯¦¥₩"),
  (0xffe8, "│←↑→↓■○"),
]

test "each fullwidth or halfwidth form is its usual character, whatever stands beside it" {
  for (first, run) in width_mappings {
    for offset, usual in run.char_list() {
      form = Char.of(u32(first + offset)) else panic("it's a character")
      for before in ["", "Poa", "Poa 1", "ハ"] {
        for after in ["", "a", "1", "\u{307}", "\u{326}", "\u{3099}", "ㅏ"] {
          expect Name.read("{before}{form}{after}")?.key == Name.read("{before}{usual}{after}")?.key
        }
      }
    }
  }
}

test "a comma below is a cedilla under s and t, and under no other letter" {
  for letter in "abcdefghijklmnopqrstuvwxyzST".chars {
    for above in ["", "\u{301}"] {
      (comma, cedilla) = ("{letter}\u{326}{above}", "{letter}\u{327}{above}")
      expect (key(comma) == key(unicode.nfc(cedilla))) == (letter is 's' | 't' | 'S' | 'T')
      expect key(comma) != key("{letter}{above}")
    }
  }
}

test "letters of two alphabets are never the same" {
  var scripts = Map<Text, unicode.Script>()
  for c in characters() {
    script = unicode.script(c)
    if unicode.is_letter(c) and script != :common {
      expect scripts.get_or_insert(key("1{c}"), script) == script
    }
  }
}

test "any other look-alike makes another name" {
  (plain, other) = each(("P", "𝐏"), ("P", "Ⓟ"), ("?", "﹖"), ("II", "Ⅱ"), ("カ", "か"), ("1", "①"))
  expect key("Poa {plain}") != key("Poa {other}")
}

test "a space beside any number counts only before or after another of its kind" {
  for c in characters() {
    if unicode.category(c).label[0] != 'N' { continue }
    for other in ["Poa", "мох", "芒", "e\u{301}", "-", "1", "٣", "①", "Ⅱ", "²", "½"] {
      counts = if unicode.is_digit(c) { other is "1" | "٣" } else { other is "①" | "Ⅱ" | "²" | "½" }
      expect (key("a {other} {c}") != key("a {other}{c}")) == counts
      expect (key("a {c} {other}") != key("a {c}{other}")) == counts
    }
  }
}

test "a space between any letter and a word counts" {
  for c in characters() {
    if not unicode.is_letter(c) or unicode.is_default_ignorable(c) { continue }
    expect (key("Poa {c}") == key("Poa{c}")) == (single_quotes.contains("{c}") or c == 'ŉ')
  }
}

expect key("Plot 1²") != key("Plot 12")

test "a wide or narrow form doesn't part two spellings that are otherwise one name" {
  (one, other) =
    each(("İﾞ", "Iﾞ"), ("ᾳﾟ", "αιﾟ"), ("＝\u{338}a", "＝ \u{338}a"), ("＝\u{338}a", "≠ a"))
  expect key("Poa {one}") == key("Poa {other}")
}

test "the key's steps come in an order that keeps these spellings together" {
  (one, other) = each(
    ("Ｉ\u{307}", "i"),
    ("ı\u{307}", "i"),
    ("ı\u{301}", "í"),
    ("ｓ\u{326}", "ş"),
    ("=\u{2800} \u{338}a", "≠a"),
    ("ș \u{338}\u{327}", "ş \u{338}\u{327}"),
    ("=\u{301} \u{338}", "= \u{301} \u{338}"),
  )
  expect key("Poa {one}") == key("Poa {other}")
}

// README.md gives this limit.
test "İ keeps its dot when an accent below or a kana voicing mark comes between" {
  (one, other) = each(("İ\u{323}", "I\u{323}"), ("İ\u{3099}", "I\u{3099}"), ("İ\u{3099}", "İﾞ"))
  expect key(one) != key(other)
}
