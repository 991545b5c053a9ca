// Parses the lines that a station sends. README.md describes them.
import ./name { Name }

pub data Hello { station: Name, token: Text }
pub type Request = ping

pub fn parse_hello(line: [u8]) -> Hello? {
  ["HELLO", station, token] = (try line.utf8()).words().list() else return none
  Hello { station: try Name.of(station), token }
}

pub fn parse(line: [u8]) -> Request? {
  match (try line.utf8()).words().list() {
    ["PING"] => :ping
    else => none
  }
}
