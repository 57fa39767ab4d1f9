// How what the parents typed or pasted is shown, and when two names are the same.
import printf
import unicode { is_default_ignorable }

const dot_above = "\u{307}"

// Puts text on one line, with single spaces, and makes it safe to send to a terminal.
pub fn tidy(text: Str) -> Text {
  words = unicode.words(text).map(word => as_seen(word)).filter(word => not word.is_empty())
  printf.replace_control_chars(words.join(" "))
}

// Drops what can't be seen, such as a byte-order mark, unless it shapes a letter or an emoji.
fn as_seen(word: Str) -> Text {
  unicode.graphemes(word).list().filter(part => not part.chars.all(is_default_ignorable)).join("")
}

// Names have the same key if they differ only in case, in spacing or in what can't be seen. Turkish
// pairs İ with i and I with ı, where other languages pair I with i, so all four are one letter.
pub fn key(name: Str) -> Text {
  lower = in_lower_case(name)
  if lower.is_ascii() { return lower }
  apart = unicode.nfd(lower).replace("ı", "i")
  unicode.graphemes(apart)
    .map(letter => if letter.starts_with("i") { letter.replace(dot_above, "") } else { letter })
    .join("")
}

// Unlike a key, this is still spelled rightly, so it can be shown.
pub fn in_lower_case(name: Str) -> Text {
  var seen = ""
  for char in tidy(name).chars {
    if not is_default_ignorable(char) { seen.push_char(char) }
  }

  unicode.name_key(seen)
}

test "accents and the gaps between words still count" {
  expect key("Zoë") != key("Zoe") and key("sun hat") != key("sunhat")
}

test "an emoji keeps its joiner, but a name of nothing else is blank" {
  expect tidy("Jo 👩\u{200d}🍼") == "Jo 👩\u{200d}🍼"
  expect tidy("\u{200b} \u{200d}") == ""
}

test "a name matches itself as it's shown" (name: Text) { expect key(tidy(name)) == key(name) }

test "every letter matches its own capital and small letter" {
  for code in 0..0x2_0000 {
    letter = "{Char.of(u32(code)) else continue}"
    for cased in [unicode.upper(letter), unicode.lower(letter)] {
      if cased != letter { expect key(cased) == key(letter) }
    }
  }
}

test "any other accent on an i still counts, whichever i it's on" {
  accented = each("i", "I", "ı", "İ") + each("\u{301}", "\u{302}", "\u{328}")
  expect key(accented) != key("i") and ["í", "î", "į"].count(one => key(one) == key(accented)) == 1
  expect key("iż") != key("iz")
}
