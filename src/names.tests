// Sweeps of Unicode, which say just which characters are the same in a name.

fn key(typed: Str) -> Text { Name.read(typed)?.key else panic("it has letters") }

// Every character that Unicode gives a meaning.
fn characters() -> List<Char> {
  var all = List<Char>()
  for code in 0..0x110000 {
    c = Char.of(u32(code)) else continue
    if unicode.category(c) is not :unassigned | :private_use { all.push(c) }
  }

  all
}

// Unicode itself counts the last three, which are Greek, as ʹ, ` and ´.
const single_quotes = "'‘’‚\u{201b}‹›´′\u{ff07}`\u{2b9}\u{2bb}\u{2bc}" + "\u{374}\u{1fef}\u{1ffd}"
const double_quotes = "\"“”„\u{201f}«»\u{2033}\u{ff02}"

test "each quote is the same as all of its kind, and as no other character" {
  (single, double) = (key("cat's"), key("cat\"s"))
  var singles = Set<Char>(), doubles = Set<Char>()
  for c in characters() {
    typed = key("cat{c}s")
    if typed == single { singles.add(c) }
    if typed == double { doubles.add(c) }
  }

  expect singles == Set.of(single_quotes.char_list())
  expect doubles == Set.of(double_quotes.char_list())
}

test "a quote is a sign however it's typed, so it's neither a name nor part of a word" {
  quote = each((single_quotes + double_quotes).char_list())
  expect Name.read("{quote}{quote}") is none
  expect key("Rosa {quote} Peace {quote}") == key("Rosa{quote}Peace{quote}")
  expect Name.read("{quote}Peace{quote}s")?.first_word() == "peace"
}
