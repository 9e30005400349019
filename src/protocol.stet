// Parses a line into a request. README.md lists the commands.
import ./admission { Permission }
import ./animal { Health }
import ./cow { Setting }
import ./feed { Allowance, Portion }
import ./tank { Capacity }
import ./units { CowId, day, Grams, Quarter }

// Why a request was rejected. The client gets "ERR" and the case's name.
pub type Rejection =
  | unknown  // There's no such command.
  | args     // It has the wrong number of arguments.
  | bad      // An argument is malformed or out of range.
  | missing  // There's no such cow or load, or no such event yet.
  | empty    // There's no milk to collect.

// Other clients wait while the farm advances, so one request can only take it this far.
pub type Step = Int where 0 <= it <= day

pub type Request = query(Query) | command(Command)

pub type Query =
  | cow(CowId)
  | herd
  | overdue
  | status
  | tank
  | events(after: Int)
  | load(number: Int)
  | run

pub type Command =
  | set(CowId, Setting)
  | advance(Step)
  | fetch(CowId)
  | set_health(CowId, Quarter, Health)
  | set_capacity(Capacity)
  | collect

// Whether a line is just this word and this cow's number.
pub spec fn says(line: [u8], word: Str, id: CowId) -> Bool {
  line.utf8() is some(text)
    and text.word_list() is [first, second]
    and first == word
    and second.parse_digits(10) == Int(id)
}

pub fn parse(line: [u8]) -> Request {
  // HOLD and UNHOLD are always understood, and no other line is taken for one of them.
  claim every id: CowId {
    says(line, "HOLD", id) == (succeeds and result == :command(:set(id, :hold(true))))
  }

  claim every id: CowId {
    says(line, "UNHOLD", id) == (succeeds and result == :command(:set(id, :hold(false))))
  }

  // `is_command` knows every command that's understood here, so a wrong count of its arguments is
  // `args` and not `unknown`.
  claim if succeeds and line.utf8() is some(text) {
    text.word_list() is [word, ..] and is_command(word)
  }

  text = line.utf8() else fail Rejection.unknown
  match text.words().list()[..] {
    ["COW", cow] => :query(:cow(parse_cow(cow)))
    ["HERD"] => :query(:herd)
    ["OVERDUE"] => :query(:overdue)
    ["STATUS"] => :query(:status)
    ["EVENTS", after] => :query(:events(parse_number(after)))
    ["TANK"] => :query(:tank)
    ["LOAD", number] => :query(:load(parse_number(number)))
    ["RUN"] => :query(:run)
    ["PERMIT", cow, interval, grams, overdue] =>
      set(cow, :permission(parse_permission(interval, grams, overdue)))
    ["BLOCK", cow] => set(cow, :blocked(true))
    ["UNBLOCK", cow] => set(cow, :blocked(false))
    ["HOLD", cow] => set(cow, :hold(true))
    ["UNHOLD", cow] => set(cow, :hold(false))
    ["FEED", cow, grams] => set(cow, :allowance(parse_allowance(grams)))
    ["PORTION", cow, grams] => set(cow, :min_portion(parse_portion(grams)))
    ["CAPACITY", grams] => :command(:set_capacity(parse_capacity(grams)))
    ["COLLECT"] => :command(:collect)
    ["ADVANCE", seconds] => :command(:advance(parse_step(seconds)))
    ["FETCH", cow] => :command(:fetch(parse_cow(cow)))
    ["HEALTH", cow, teat, health] =>
      :command(:set_health(parse_cow(cow), parse_quarter(teat), parse_health(health)))
    [word, ..] if is_command(word) => fail Rejection.args
    else => fail Rejection.unknown
  }
}

// These must be just the words that `parse` matches, and are in the same order.
fn is_command(word: Str) -> Bool {
  word is "COW" | "HERD" | "OVERDUE" | "STATUS" | "EVENTS" | "TANK" | "LOAD" | "RUN" | "PERMIT"
    | "BLOCK" | "UNBLOCK" | "HOLD" | "UNHOLD" | "FEED" | "PORTION" | "CAPACITY" | "COLLECT"
    | "ADVANCE" | "FETCH" | "HEALTH"
}

fn set(cow: Str, setting: Setting) -> Request { :command(:set(parse_cow(cow), setting)) }

fn parse_number(word: Str) -> Int { word.parse_digits(10) else fail Rejection.bad }

fn parse_cow(word: Str) -> CowId { CowId(parse_number(word)) }

fn parse_grams(word: Str) -> Grams { Grams.of(parse_number(word)) else fail Rejection.bad }

fn parse_allowance(word: Str) -> Allowance {
  Allowance.of(parse_number(word)) else fail Rejection.bad
}

fn parse_portion(word: Str) -> Portion { Portion.of(parse_number(word)) else fail Rejection.bad }

fn parse_capacity(word: Str) -> Capacity { Capacity.of(parse_number(word)) else fail Rejection.bad }

fn parse_quarter(word: Str) -> Quarter { Quarter.from_name(word) else fail Rejection.bad }

fn parse_health(word: Str) -> Health { Health.from_name(word) else fail Rejection.bad }

fn parse_step(word: Str) -> Step { Step.of(parse_number(word)) else fail Rejection.bad }

fn parse_permission(interval: Str, grams: Str, overdue: Str) -> Permission {
  (min_interval, overdue_after) = (parse_number(interval), parse_number(overdue))
  if min_interval > overdue_after { fail Rejection.bad }
  Permission { min_interval, min_yield: parse_grams(grams), overdue_after }
}
