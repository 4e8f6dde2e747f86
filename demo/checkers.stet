// The demos' checkers, which find clients' names, e-mail addresses and account numbers.

import redaction { Buffer, Checker, Label, View }
import extra/multi_search { Searcher }

pub const window = 4096

// Mail allows a bar in an address too, but in a table that's the edge of a column.
const address_ascii = ascii_set_where(c => c.is_letter() or c.is_digit() or address_signs.has(c))
const address_signs = "@.!#$%&'*+-/=?^_`\{}~"

// A checker can't judge something that doesn't fit in its window, and mustn't wave it through.
pub data TooLong { offset: Size }

pub TooLong is Shown {
  fn text(self) -> Text { "the word at byte {@offset} is too long to check" }
}

data Found { start: Size, end: Size }

// What a checker made of one view: the ranges to hide, and the offset that it has cleared up to.
pub data Findings { hide: List<Found>, cleared: Size }

// Gives one checker a turn. Its marks go in before its cursor moves past them.
pub fn apply(
  edit buffer: Buffer,
  checker: Checker,
  label: Label,
  check: fn(View) -> Findings fails TooLong,
) {
  findings = check(buffer.view(checker))
  for found in findings.hide { buffer.mark(checker, found.start, found.end, label) }
  buffer.advance(checker, findings.cleared)
}

// The clients' names, in a form that finds them all in one pass.
pub type Clients { searcher: Searcher, longest: Size }

data TooManyNames {}

TooManyNames is Shown {
  fn text(self) -> Text { "the clients' names would need more than 4 GB to search for" }
}

pub fn Clients.new(names: [List<u8>]) -> Clients fails TooManyNames {
  require every name in names { 1 <= name.size <= window }

  // A name that's given twice would be found twice, at every match.
  distinct = Set.of(names).keys()
  searcher = multi_search.compile(distinct.map(name => name[..]), :overlapping, ignore_case: false)
    else fail TooManyNames {}
  Clients { searcher, longest: names.map(name => name.size).max() else 0 }
}

// Finds each name, and holds back enough for one that's cut off by the end of the view. A name in
// that part is marked again on the next turn, which does no harm.
pub fn find_names(view: View, clients: Clients) -> Findings {
  var hide = List<Found>()
  clients.searcher.each_end(view.bytes, (at, index) => {
    end = view.start + at
    hide.push(Found { start: end - clients.searcher.needle_size(index), end })
  })

  held = if view.is_last { 0 } else { max(clients.longest - 1, 0) }
  Findings { hide, cleared: view.start + max(view.bytes.size - held, 0) }
}

// Tests each word, and holds back one that may go on after the view. Of a long one that isn't
// secret so far, it holds back just enough to see that it's too long, should it turn out to be.
pub fn find_words(view: View, is_in_word: fn(u8) -> Bool, is_secret: fn([u8]) -> Bool) -> Findings {
  var hide = List<Found>(), at = 0
  while view.bytes[at..].find_where(is_in_word) is some(distance) {
    start = at + distance
    rest = view.bytes[start..]
    word = rest[..rest.find_where(byte => not is_in_word(byte)) else rest.size]
    at = start + word.size
    is_hidden = is_secret(word)
    if is_hidden and word.size >= window { fail TooLong { offset: view.start + start } }
    if at == view.bytes.size and not view.is_last {
      return Findings { hide, cleared: view.start + max(start, at - (window - 1)) }
    }

    if is_hidden {
      hide.push(Found { start: view.start + start, end: view.start + at })
    }
  }

  Findings { hide, cleared: view.start + view.bytes.size }
}

// Any byte outside ASCII may be part of a letter, whatever the encoding.
pub fn is_address_byte(byte: u8) -> Bool { byte > 127 or address_ascii.has(byte) }

pub fn is_address(word: [u8]) -> Bool { word.has('@') }

pub fn is_account(word: [u8]) -> Bool { word.size >= 8 }
