// Parses a line into a request. README.md lists the commands.
import ./units { CowId }

// Why a request was rejected. The client gets "ERR" and the case's name.
pub type Rejection =
  | unknown  // There's no such command.
  | args     // It has the wrong number of arguments.
  | bad      // An argument is malformed or out of range.
  | missing  // There's no such cow.

pub type Query = cow(CowId)

pub fn parse(line: [u8]) -> Query {
  text = line.utf8() else fail Rejection.unknown
  match text.words().list()[..] {
    ["COW", cow] => :cow(parse_cow(cow))
    [word, ..] if is_command(word) => fail Rejection.args
    else => fail Rejection.unknown
  }
}

fn is_command(word: Str) -> Bool { word is "COW" }

fn parse_number(word: Str) -> Int { word.parse_digits(10) else fail Rejection.bad }

fn parse_cow(word: Str) -> CowId { CowId(parse_number(word)) }
