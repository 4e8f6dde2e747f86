// The demos' checkers, which find clients' names, e-mail addresses and account numbers.

import redaction { Buffer, Checker, Ground, Label, View }
import extra/multi_search { Searcher }

pub const window = 4096

// Each kind of secret has a checker of that name, and a label.
table Secret | label: Str  | priority: Int {
  clients    | "[CLIENT]"  | 1
  emails     | "[EMAIL]"   | 3
  accounts   | "[ACCOUNT]" | 2
}

// Mail allows a bar in an address too, but in a table that's the edge of a column.
const address_signs = "@.!#$%&'*+-/=?^_`\{}~"

// Any byte outside ASCII may be part of a letter, whatever the encoding. Every byte of the input is
// tested, so the answers are worked out beforehand.
const address_bytes: List<Bool> = List.filled_by(256, code => {
  byte = u8(code)
  byte > 127 or byte.is_letter() or byte.is_digit() or address_signs.bytes.has(byte)
})

// A checker can't judge something that doesn't fit in its window, and mustn't wave it through.
pub data TooLong { offset: Size }

pub TooLong is Shown {
  fn text(self) -> Text { "the word at byte {@offset} is too long to check" }
}

// `handles` is in the order of `Secret.all`.
pub type Checkers { clients: Clients, handles: List<Handles> }

data Handles { checker: Checker, label: Label }

// Adds every checker and label to the buffer, which is the one to use them with.
pub fn Checkers.add_to(edit buffer: Buffer, take clients: Clients) -> Checkers {
  handles = Secret.all.map(secret => Handles {
    checker: buffer.add_checker(secret.name),
    label: buffer.add_label(secret.label, secret.priority),
  })

  Checkers { clients, handles }
}

// Has each checker judge one view. Its marks go in before its cursor moves past them.
pub fn Checkers.take_turns(self, edit buffer: Buffer) {
  for index, Handles { checker, label } in @handles {
    findings = find(Secret.all[index], buffer.view(checker), @clients)
    for found in findings.hide { buffer.mark(checker, found.start, found.end, label) }
    buffer.advance(checker, findings.cleared)
  }
}

// Returns a ground's checker and label, as in `emails [EMAIL]`.
pub fn Checkers.describe(self, ground: Ground) -> Text {
  checker = @handles.find_where(it => it.checker == ground.checker) else panic("it was added")
  label = @handles.find_where(it => it.label == ground.label) else panic("it was added")
  "{Secret.all[checker].name} {Secret.all[label].label}"
}

fn find(secret: Secret, view: View, clients: Clients) -> Findings {
  match secret {
    :clients => find_names(view, clients)
    :emails => find_words(view, is_address_byte, is_address)
    :accounts => find_words(view, u8.is_digit, is_account)
  }
}

data Found { start: Size, end: Size }

// What a checker made of one view: the ranges to hide, and the offset that it has cleared up to.
data Findings { hide: List<Found>, cleared: Size }

// The clients' names, in a form that finds them all in one pass.
pub type Clients { searcher: Searcher, longest: Size }

// A name has to fit in the window, or no view might ever show all of it.
pub data BadName {}

pub BadName is Shown {
  fn text(self) -> LogLine { "a client's name has to be from 1 to {window} bytes long" }
}

data TooManyNames {}

TooManyNames is Shown {
  fn text(self) -> Text { "the clients' names would need more than 4 GB to search for" }
}

pub fn Clients.new(names: [List<u8>]) -> Clients fails BadName | TooManyNames {
  if names.any(name => not 1 <= name.size <= window) { fail BadName {} }

  // A name that's given twice would be found twice, at every match.
  distinct = Set.of(names).keys()
  searcher = multi_search.compile(distinct.map(name => name[..]), :overlapping, ignore_case: false)
    else fail TooManyNames {}
  Clients { searcher, longest: names.map(name => name.size).max() else 0 }
}

// Finds each name, and holds back enough for one that's cut off by the end of the view. A name in
// that part is marked again on the next turn, which does no harm.
fn find_names(view: View, clients: Clients) -> Findings {
  var hide = List<Found>()
  clients.searcher.each_end(view.bytes, (at, index) => {
    end = view.start + at
    hide.push(Found { start: end - clients.searcher.needle_size(index), end })
  })

  held = if view.is_last { 0 } else { max(clients.longest - 1, 0) }
  Findings { hide, cleared: view.start + max(view.bytes.size - held, 0) }
}

// Tests each word, and holds back one that may go on after the view. Of a long one that isn't
// secret so far, it holds back just enough to see that it's too long, should it turn out to be.
fn find_words(view: View, is_in_word: fn(u8) -> Bool, is_secret: fn([u8]) -> Bool) -> Findings {
  var hide = List<Found>(), at = 0
  while view.bytes[at..].find_where(is_in_word) is some(distance) {
    start = at + distance
    rest = view.bytes[start..]
    word = rest[..rest.find_where(byte => not is_in_word(byte)) else rest.size]
    at = start + word.size
    is_hidden = is_secret(word)
    if is_hidden and word.size >= window { fail TooLong { offset: view.start + start } }
    if at == view.bytes.size and not view.is_last {
      return Findings { hide, cleared: view.start + max(start, at - (window - 1)) }
    }

    if is_hidden {
      hide.push(Found { start: view.start + start, end: view.start + at })
    }
  }

  Findings { hide, cleared: view.start + view.bytes.size }
}

fn is_address_byte(byte: u8) -> Bool { address_bytes[byte] }

fn is_address(word: [u8]) -> Bool { word.has('@') }

fn is_account(word: [u8]) -> Bool { word.size >= 8 }
