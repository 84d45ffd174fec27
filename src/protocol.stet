// Reads callers' lines and writes the server's. README.md describes them.
import ./events { Event, Grace, Length, Time, no_time }
import ./grid { Grid }
import ./open_windows { Window }
import ./stream { Notice, NoticeKind, Shape }
import ./totals { Totals }

const max_key_size = 256
pub const max_line_size = 1024

pub type Command =
  | choose(shape: Shape, grace: Grace)
  | feed(Feed)
  | watch(Text)
  | event(Event)
  | mark(Time)
  | grace(Grace)
  | end

pub data Feed { stream: Text, feeder: Text, shape: Shape, grace: Grace }

// Why a line was refused. Each name is sent as it's spelled here.
pub type Refusal =
  | unknown_command
  | bad_arguments
  | bad_key
  | bad_number
  | bad_step
  | no_windows
  | already_chosen
  | other_windows
  | no_stream
  | full

// Why the server is ending a connection. Each name is sent as it's spelled here.
pub type Goodbye =
  | unknown_command
  | line_too_long
  | idle
  | busy
  | replaced
  | abandoned
  | shutting_down

// ## A caller's lines

pub fn parse_command(line: [u8]) -> Command fails Refusal {
  words = line.words().list()
  [verb, ..] = words else fail Refusal.unknown_command
  arguments = words[1..]
  match verb {
    "EVENT" => {
      [key, time, value] = arguments else fail Refusal.bad_arguments
      :event(Event { key: parse_key(key), time: parse_time(time), value: parse_int(value) })
    }
    "MARK" => {
      [time] = arguments else fail Refusal.bad_arguments
      :mark(parse_time(time))
    }
    "GRACE" => {
      [grace] = arguments else fail Refusal.bad_arguments
      :grace(parse_grace(grace))
    }
    "END" => if arguments.is_empty() { :end } else { fail Refusal.bad_arguments }
    "FEED" => {
      [stream, feeder, kind, ..] = arguments else fail Refusal.bad_arguments
      (shape, grace) = parse_choice(kind, arguments[3..]) else fail Refusal.bad_arguments
      :feed(Feed { stream: parse_key(stream), feeder: parse_key(feeder), shape, grace })
    }
    "WATCH" => {
      [stream] = arguments else fail Refusal.bad_arguments
      :watch(parse_key(stream))
    }
    else => {
      (shape, grace) = parse_choice(verb, arguments) else fail Refusal.unknown_command
      :choose(shape, grace)
    }
  }
}

// Returns none if `kind` isn't a kind of window.
fn parse_choice(kind: [u8], arguments: [[u8]]) -> (Shape, Grace)? {
  match kind {
    "FIXED" => {
      [size, grace] = arguments else fail Refusal.bad_arguments
      (Shape.grid(Grid.fixed(parse_length(size))), parse_grace(grace))
    }
    "SLIDING" => {
      [size, step, grace] = arguments else fail Refusal.bad_arguments
      grid = Grid.sliding(parse_length(size), parse_length(step)) else fail Refusal.bad_step
      (Shape.grid(grid), parse_grace(grace))
    }
    "GAP" => {
      [gap, grace] = arguments else fail Refusal.bad_arguments
      (Shape.gap(parse_length(gap)), parse_grace(grace))
    }
    else => none
  }
}

// Whether a line counts as one of a feeder's events, even if it's refused.
pub fn is_event_line(line: [u8]) -> Bool { line.words().first() is some(verb) and verb == "EVENT" }

fn parse_key(word: [u8]) -> Text {
  key = word.utf8() else fail Refusal.bad_key
  if key.size > max_key_size { fail Refusal.bad_key }
  key
}

fn parse_int(word: [u8]) -> Int { word.to_int() else fail Refusal.bad_number }

fn parse_time(word: [u8]) -> Time { Time.of(parse_int(word)) else fail Refusal.bad_number }

fn parse_length(word: [u8]) -> Length { Length.of(parse_int(word)) else fail Refusal.bad_number }

fn parse_grace(word: [u8]) -> Grace { Grace.of(parse_int(word)) else fail Refusal.bad_number }

// ## The server's lines

pub const ok_line = "OK\n"
pub const end_line = "END\n"

pub fn joined_line(event_count: Int) -> Text { "OK {event_count}\n" }

pub inline fn mark_line(time: Int) -> Text { "MARK {time}\n" }

pub inline fn grace_line(grace: Grace) -> Text { "GRACE {grace}\n" }

pub fn goodbye_line(reason: Goodbye) -> Text { "BYE {reason.name}\n" }

// What follows a greeting's results, given the stream's time.
pub fn end_of_greeting(time: Int) -> Text {
  if time == no_time { ok_line } else { mark_line(time) + ok_line }
}

table notice_word(kind: NoticeKind) -> Str {
  :result     => "RESULT"
  :correction => "CORRECTION"
  :withdrawal => "WITHDRAWAL"
  :final      => "FINAL"
}

pub fn notice_line(notice: Notice) -> Text {
  Window { start, end, totals } = notice.window
  Totals { count, sum, min: least, max: most } = totals
  "{notice_word(notice.kind)} {notice.key} {start} {end} {count} {sum} {least} {most}\n"
}

pub fn late_line(line: [u8]) -> List<u8> { concat(["LATE ", line, "\n"]) }

// Events aren't acknowledged one by one, so a refusal repeats the line that it's about.
pub fn refusal_line(refusal: Refusal, line: [u8]) -> List<u8> {
  concat(["ERR {refusal.name} ", line, "\n"])
}
