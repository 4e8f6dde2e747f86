// Runs each file in a folder through one buffer, as a document of its own. Document N is saved as
// N.txt in another folder, and its line of the log is printed once that file is complete.

import io
import json
import redaction { Buffer, Record }
import unix { Stderr }
import ./checkers { BadName, Checkers, Clients, TooLong, window }

const capacity = 1 << 20

type Splitter {
  buffer: Buffer,
  checkers: Checkers,
  folder: Path,
  // The files whose records aren't out yet, oldest first.
  pending: Deque<SourceFile> = Deque(),
  // The file of the document that's coming out.
  output: Output? = none,
}

// A file whose bytes begin at this offset of the input.
data SourceFile { name: Text, start: Size }

// A release can have a piece every few bytes, so they're gathered, and written in one call.
type Output { file: io.File, unwritten: List<u8> = [] }

fn main() -> u8 {
  args = Env.args()
  [source, target, ..] = args else {
    Log.line("usage: split FROM_FOLDER TO_FOLDER [CLIENT...]")
    return 2
  }

  clients = Clients.new(args[2..].map(name => name.exact_bytes())) catch BadName(error) {
    Log.line("{error}")
    return 2
  }

  var splitter = Splitter.new(clients, "{target}")
  names = io.list_names("{source}")
  io.make_folders("{target}")
  splitter.run("{source}", names) catch TooLong(error) {
    // Failing from main would cut a long name short, and quote some bytes in another way.
    _ = Stderr.write("error: {splitter.locate(error)}\n")
    return 1
  }

  0
}

fn Splitter.new(take clients: Clients, take folder: Path) -> Splitter {
  // If your program makes more than one buffer, count them and give each a new id.
  var buffer = Buffer.new(capacity, window, id: 1)
  checkers = Checkers.add_to(edit buffer, clients)
  Splitter { buffer, checkers, folder }
}

fn Splitter.run(edit self, source: Path, names: [Text]) {
  for name in names {
    @buffer.begin_document(name)
    @pending.push_back(SourceFile { name, start: @buffer.written() })
    io.open("{source}/{name}").read_with(bytes => @write(bytes))
  }

  @buffer.end_input()
  while not @buffer.is_done() { @check_and_release() }
}

// Words an error by the file that it's in, which may be well behind the one that's being read.
fn Splitter.locate(self, error: TooLong) -> Text {
  begun = @pending.count(file => file.start <= error.offset)
  file = @pending[begun - 1]
  "{quote(file.name)}: {TooLong { offset: error.offset - file.start }}"
}

// All of these bytes have to be in before the next document begins, or they'd become part of it.
fn Splitter.write(edit self, bytes: [u8]) {
  var accepted = 0
  while @buffer.write(bytes[accepted..]) is :stopped(full) {
    accepted += full.accepted
    @check_and_release()
  }
}

// A view stops at the end of its document, so each checker gets through at most one.
fn Splitter.check_and_release(edit self) {
  @checkers.take_turns(edit @buffer)
  @buffer.release_documents(event => match event {
    // A file is named by its number, since a name may repeat, or be a secret itself.
    :opening(document) => {
      @output = Output { file: io.create_new("{@folder}/{document.number}.txt", replacing: none) }
    }
    :piece(piece) => {
      edit output = @output else panic("the opening came first")
      output.unwritten.extend(piece.bytes)
    }
    :record(record) => {
      (@output.take() else panic("the opening came first")).close()
      @pending.pop_front()
      Console.print(log_line(record, @checkers))
    }
  })

  if edit @output is some(output) { output.flush() }
  _ = @buffer.take_map()  // It would grow with the input, and the records don't need it.
}

fn Output.flush(edit self) {
  if @unwritten.is_empty() { return }
  @file.add(@unwritten)
  @unwritten.clear()
}

fn Output.close(take self) {
  @flush()
  @file.close()
}

fn log_line(record: Record, checkers: Checkers) -> Text {
  grounds = record.grounds.map(ground => checkers.describe(ground))
  (name, line) = (quote(record.name), quote(record.first_line.utf8_lossy()))
  "{record.number}.txt {name} {line}: {record.label_count} hidden"
    + if grounds.is_empty() { "" } else { " by {grounds.join(", ")}" }
}

// A sender chooses this text, so it's quoted, or it could pass for other parts of the log. JSON
// leaves some controls, Unicode's line breaks and its direction marks as they are.
fn quote(text: Str) -> Text {
  var quoted = ""
  for c in json.quote(text).chars {
    match Int(c) {
      0x7F..=0x9F | 0x61C | 0x200E | 0x200F | 0x2028..=0x202E | 0x2066..=0x2069 => {
        quoted.add("\\u{Int(c).hex(4)}")
      }
      else => quoted.push_char(c)
    }
  }

  quoted
}
