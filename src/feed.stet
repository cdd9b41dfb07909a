// Logs the events that arrive on standard input, one to a line, and prints each one's number once
// it's on the disk. It never holds the file's lock while it waits for input or prints, so a
// technician can read and pin while it runs.
import io
import streams
import ./events
import ./slots { Number, Payload }
import ./store

// This is far more than the longest event needs. It stops a stream with no line breaks in it from
// filling memory.
const max_line_bytes = 4096

// Events that are already waiting share a turn, but not so many that their numbers come late.
const events_per_turn = 64

// Other commands delay a feed, by their turns and by making it read the file again. Its next turn
// is then longer, so that they can't slow a backlog to a crawl. It makes up for the delay, up to
// this.
const longest_turn = 1s

pub table LineProblem | message: Str {
  malformed           | "expected [TIME] signal|points NAME STATE"
  too_long            | "it's too long to be an event"
  unfinished          | "it has no line break, so it may have been cut short"
}

pub data BadLine { number: Int, problem: LineProblem }

type Feed {
  appender: store.Appender,
  waiting: List<Payload> = [],
  turn_size: Int = events_per_turn,
  last_logged: Number? = none,
}

// Stops at a bad line, once the events before it are logged.
pub fn run(path: Path) {
  var feed = Feed { appender: store.Appender() }
  var lines = streams.LineReader.new_fail_fast(max_line_bytes)
  feed.take_turn(path)  // If the file can't be used, say so before the first event comes.

  loop {
    chunk = io.read_stdin_chunk()
    has_ended = chunk is none
    var unread = chunk else List<u8>()
    loop {
      payload = next_event(edit lines, edit unread, has_ended) catch bad_line {
        feed.flush(path)
        fail bad_line
      }

      feed.waiting.push(payload else break)
      if feed.waiting.size >= feed.turn_size { feed.flush(path) }
    }

    feed.flush(path)
    if has_ended { return }
  }
}

// Returns none if no whole line is left in the input so far.
fn next_event(edit lines: streams.LineReader, edit unread: List<u8>, has_ended: Bool) -> Payload? {
  loop {
    has_line = lines.next_from_buffer(edit unread, has_ended) catch long {
      fail BadLine { number: long.number, problem: :too_long }
    }

    if not has_line { return none }
    if lines.line().trim().is_empty() { continue }

    // "green" cut short to "gr" would still look like an event.
    if not lines.line_with_ending().ends_with("\n") {
      fail BadLine { number: lines.number, problem: :unfinished }
    }

    event = events.parse(lines.line(), Clock.now())
      else fail BadLine { number: lines.number, problem: :malformed }
    return event.payload()
  }
}

fn Feed.flush(edit self, path: Path) {
  if not @waiting.is_empty() { @take_turn(path) }
}

fn Feed.take_turn(edit self, path: Path) {
  began = Clock.monotonic()
  numbers = @appender.append(path, @waiting)
  worked = Clock.monotonic() - began - @appender.delay
  by_others = if @last_logged is some(last) and numbers.first() is some(first) {
    first - last - 1
  } else {
    0
  }

  @turn_size = next_turn_size(numbers.size, worked, @appender.delay, by_others)
  @last_logged = numbers.last()
  @waiting.clear()
  io.write_stdout(numbers.map(number => "{number}\n").join(""))
}

// Goes by the last turn: how many events it logged, how long that took and how long it was delayed.
// What others logged meanwhile isn't made up for, or busy feeds would lengthen one another's turns.
fn next_turn_size(logged: Size, worked: Duration, delay: Duration, by_others: Int) -> Int {
  missed = delay * logged / max(worked, 1us) - by_others
  most = longest_turn * logged / max(worked, 1us)
  max(events_per_turn, min(missed, most))
}

test next_turn_size {
  64, 64ms, 0s, 0      => 64
  64, 64ms, 200ms, 0   => 200
  64, 64ms, 500ms, 300 => 200
  64, 64ms, 500ms, 500 => 64
  64, 64ms, 1h, 0      => 1000
  64, 2s, 1h, 0        => 64
  0, 0s, 1h, 0         => 64
}
