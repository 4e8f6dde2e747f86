// The demos' checkers, which find clients' names, e-mail addresses and account numbers.

import redaction { Buffer, Checker, Label, View }

pub const window = 4096

// Mail allows a bar in an address too, but in an export that's the edge of a column.
const address_ascii = ascii_set_where(c => c.is_letter() or c.is_digit() or address_signs.has(c))
const address_signs = "@.!#$%&'*+-/=?^_`\{}~"

// A checker can't judge something that doesn't fit in its window, and mustn't wave it through.
data TooLong { offset: Size }

TooLong is Shown {
  fn text(self) -> Text { "the word at byte {@offset} is too long to check" }
}

data Found { start: Size, end: Size }

// What a checker made of one view: the ranges to hide, and the offset that it has cleared up to.
pub data Findings { hide: List<Found>, cleared: Size }

// Gives one checker a turn. Its marks go in before its cursor moves past them.
pub fn apply(
  edit buffer: Buffer,
  checker: Checker,
  label: Label,
  check: fn(View) -> Findings fails TooLong,
) {
  findings = check(buffer.view(checker))
  for found in findings.hide { buffer.mark(checker, found.start, found.end, label) }
  buffer.advance(checker, findings.cleared)
}

// Finds each name, and holds back enough for one that's cut off by the end of the view. A name in
// that part is marked again on the next turn, which does no harm.
pub fn find_names(view: View, names: [List<u8>]) -> Findings {
  var hide = List<Found>(), held = 0
  for name in names {
    held = max(held, name.size - 1)
    var at = 0
    while view.bytes[at..].find_bytes(name) is some(distance) {
      start = view.start + at + distance
      hide.push(Found { start, end: start + name.size })
      at += distance + 1
    }
  }

  size = if view.is_last { view.bytes.size } else { max(view.bytes.size - held, 0) }
  Findings { hide, cleared: view.start + size }
}

// Tests each word, and holds back one that may go on after the view. Of a long one that isn't
// secret so far, it holds back just enough to see that it's too long, should it turn out to be.
pub fn find_words(view: View, is_in_word: fn(u8) -> Bool, is_secret: fn([u8]) -> Bool) -> Findings {
  var hide = List<Found>(), at = 0
  while view.bytes[at..].find_where(is_in_word) is some(distance) {
    start = at + distance
    rest = view.bytes[start..]
    word = rest[..rest.find_where(byte => not is_in_word(byte)) else rest.size]
    at = start + word.size
    is_hidden = is_secret(word)
    if is_hidden and word.size >= window { fail TooLong { offset: view.start + start } }
    if at == view.bytes.size and not view.is_last {
      return Findings { hide, cleared: view.start + max(start, at - (window - 1)) }
    }

    if is_hidden {
      hide.push(Found { start: view.start + start, end: view.start + at })
    }
  }

  Findings { hide, cleared: view.start + view.bytes.size }
}

// Any byte outside ASCII may be part of a letter, whatever the encoding.
pub fn is_address_byte(byte: u8) -> Bool { byte > 127 or address_ascii.has(byte) }

pub fn is_address(word: [u8]) -> Bool { word.has('@') }

pub fn is_account(word: [u8]) -> Bool { word.size >= 8 }
