// Parses the lines that a station sends. README.md describes them.
import ./beam { Outcome, Ticket }
import ./job { Length }
import ./name { Name }
import ./rounding { read_millimeters }

pub data Hello { station: Name, token: Text }

pub type Request =
  | ping
  | open(beam: Name)
  | next(beam: Name)
  | acknowledge_then_next(beam: Name, Ticket)
  | revise(beam: Name)
  | work(beam: Name, Action)

// What a station can do with a beam that it has open, whatever has become of the job file.
pub type Action =
  | close
  | acknowledge(Ticket)
  | measure(Ticket, Length)
  | mistyped_reading(Ticket)  // A MEASURE that has a ticket, but no valid reading.
  | report(Ticket, Outcome)

pub type BadLine = unknown_request | bad_arguments

pub fn parse_hello(line: [u8]) -> Hello? {
  ["HELLO", station, token] = (try line.utf8()).words().list() else return none
  Hello { station: try Name.of(station), token }
}

pub fn parse(line: [u8]) -> Request fails BadLine {
  claim if succeeds and result is :ping { line.word_list().get(0) == "PING".bytes }
  claim if succeeds and result is :open(name) {
    line.word_list().get(0) == "OPEN".bytes and line.word_list().get(1) == name.bytes
  }

  claim if succeeds and result is :next(name) {
    line.word_list().get(0) == "NEXT".bytes and line.word_list().get(1) == name.bytes
  }

  claim if succeeds and result is :revise(name) {
    line.word_list().get(0) == "REVISE".bytes and line.word_list().get(1) == name.bytes
  }

  // Only the word `next` makes an ACK ask for a step, and it's never ignored.
  claim if succeeds and result is :acknowledge_then_next(name, ticket) {
    words = line.word_list()
    words.size == 4
      and words[0] == "ACK"
      and words[1] == name.bytes
      and is_ticket(words[2], ticket)
      and words[3] == "next"
  }

  // An action is what its line says, so only MEASURE gives a reading, and only REPORT an outcome.
  claim if succeeds and result is :work(name, action) {
    words = line.word_list()
    words.get(1) == name.bytes and match action {
      :close => words[0] == "CLOSE"
      :acknowledge(ticket) => words.size == 3 and words[0] == "ACK" and is_ticket(words[2], ticket)
      :measure(ticket, reading) => words[0] == "MEASURE"
        and is_ticket(words[2], ticket)
        and words.size == 4
        and ((read_millimeters(words[3]) == reading) catch _ { false })
      :mistyped_reading(ticket) => words[0] == "MEASURE" and is_ticket(words[2], ticket)
      :report(ticket, outcome) =>
        words[0] == "REPORT" and is_ticket(words[2], ticket) and words[3] == outcome.name
    }
  }

  // A MEASURE that names a beam and a ticket is never set aside, whatever follows them.
  claim if line.utf8() is some(sent) and sent.words().list() is ["MEASURE", beam, ticket, ..] {
    if Name.of(beam) is not none and ticket.parse_digits(10) is not none {
      succeeds and result is :work(_, :measure(_, _) | :mistyped_reading(_))
    }
  }

  text = line.utf8() else fail BadLine.unknown_request
  match text.words().list() {
    ["PING"] => :ping
    ["OPEN", beam] => :open(parse_name(beam))
    ["NEXT", beam] => :next(parse_name(beam))
    ["REVISE", beam] => :revise(parse_name(beam))
    ["CLOSE", beam] => :work(parse_name(beam), :close)
    ["ACK", beam, ticket] => :work(parse_name(beam), :acknowledge(parse_ticket(ticket)))
    ["ACK", beam, ticket, "next"] => :acknowledge_then_next(parse_name(beam), parse_ticket(ticket))
    ["MEASURE", beam, ticket, reading] =>
      :work(parse_name(beam), parse_measure(parse_ticket(ticket), reading))
    ["MEASURE", beam, ticket, ..] =>
      :work(parse_name(beam), :mistyped_reading(parse_ticket(ticket)))
    ["REPORT", beam, ticket, outcome] =>
      :work(parse_name(beam), :report(parse_ticket(ticket), parse_outcome(outcome)))
    [word, ..] if is_request(word) => fail BadLine.bad_arguments
    else => fail BadLine.unknown_request
  }
}

spec fn is_ticket(word: [u8], ticket: Ticket) -> Bool { value_of_digits(word, 10) == Int(ticket) }

fn is_request(word: Str) -> Bool {
  word is "PING" | "OPEN" | "CLOSE" | "NEXT" | "REVISE" | "ACK" | "MEASURE" | "REPORT"
}

fn parse_name(word: Str) -> Name { Name.of(word) else fail BadLine.bad_arguments }

fn parse_ticket(word: Str) -> Ticket {
  Ticket(word.parse_digits(10) else fail BadLine.bad_arguments)
}

fn parse_measure(ticket: Ticket, word: Str) -> Action {
  reading = parse_length(word) else return :mistyped_reading(ticket)
  :measure(ticket, reading)
}

const signs = ascii_set("+-")

fn parse_length(word: Str) -> Length? {
  // As for any Decimal, an exponent has at most three digits.
  (_, exponent) = word.lower_ascii().cut('e')
  if exponent is some(digits) and digits.trim_chars(signs).size > 3 { return none }

  millimeters = read_millimeters(word) catch _ { return none }
  Length.of(millimeters)
}

fn parse_outcome(word: Str) -> Outcome { Outcome.from_name(word) else fail BadLine.bad_arguments }
