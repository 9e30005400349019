// What the robot reports, and how each report reads on the wire.
import ./admission { Verdict }
import ./cup { CupState, Mishap }
import ./quality { Finding }
import ./routing { Destination }
import ./units { CowId, Grams, Quarter, Seconds }

pub type Event =
  | admitted(cow: CowId, verdict: Verdict, expected_yield: Grams, feed: Grams)
  | released(cow: CowId, verdict: Verdict)
  | mishap(cow: CowId, quarter: Quarter, mishap: Mishap, attempt: Size)
  | cup_ended(cow: CowId, quarter: Quarter, state: CupState, grams: Grams)
  | milked(Milking)
  | sent(cow: CowId, grams: Grams, to: Destination)
  | rinsed
  | collected(load: Size, grams: Grams)
  | washed
  | overdue(cow: CowId, elapsed: Seconds)

pub data Milking {
  cow: CowId,
  yields: [Grams; 4],
  duration: Seconds,
  is_complete: Bool,
  is_held: Bool,  // It was under a hold, or gave held leftovers.
  findings: [Finding?; 4],
  destination: Destination?,  // None if the milk has to wait in the jar.
}

pub spec fn Event.is_passage(self) -> Bool { self is :admitted(_, _, _, _) | :released(_, _) }

pub spec fn Event.is_diversion(self) -> Bool {
  match self {
    :milked(milking) => milking.destination is some(:drain | :bucket)
    :sent(_, _, to) => to is not :tank
    else => false
  }
}

// An amount of milk that the reports account for: all that has been sent to a destination, or what
// one cow has in the jar, or in all the loads.
pub type Account = total(Destination) | jar(CowId) | loads(CowId)

pub spec fn milk_in(events: [Event], account: Account) -> Int {
  events.sum(event => event.milk_for(account))
}

pub spec fn feed_in(events: [Event], id: CowId) -> Int { events.sum(event => event.feed_for(id)) }

pub spec fn Event.milk_for(self, account: Account) -> Int {
  match self {
    :milked(milking) if account.gets(milking.cow, milking.destination) => milking.yields.sum()
    :sent(cow, grams, to) if account.gets(cow, to) => grams
    :sent(cow, grams, _) if account == :jar(cow) => -grams
    else => 0
  }
}

spec fn Account.gets(self, cow: CowId, to: Destination?) -> Bool {
  match self {
    :total(destination) => to == destination
    :jar(id) => id == cow and to is none
    :loads(id) => id == cow and to is some(:tank)
  }
}

pub spec fn Event.feed_for(self, id: CowId) -> Int {
  if self is :admitted(cow, _, _, feed) and cow == id { feed } else { 0 }
}

pub fn yes_or_no(is_true: Bool) -> Str {
  if is_true { "yes" } else { "no" }
}

pub fn Event.line(self) -> Text {
  match self {
    :admitted(cow, verdict, expected_yield, feed) =>
      "event=admitted cow={cow} verdict={verdict.name} expected={expected_yield} feed={feed}"
    :released(cow, verdict) => "event=released cow={cow} verdict={verdict.name}"
    :mishap(cow, quarter, mishap, attempt) =>
      "event={mishap.name} cow={cow} teat={quarter.name} attempt={attempt}"
    :cup_ended(cow, quarter, state, grams) =>
      "event=cup cow={cow} teat={quarter.name} result={state.name} yield={grams}"
    :milked(milking) => milking.line()
    :sent(cow, grams, to) => "event=sent cow={cow} yield={grams} to={to.name}"
    :rinsed => "event=rinsed"
    :collected(load, grams) => "event=collected load={load} yield={grams}"
    :washed => "event=washed"
    :overdue(cow, elapsed) => "event=overdue cow={cow} elapsed={elapsed}"
  }
}

fn Milking.line(self) -> Text {
  var line = "event=milked cow={@cow} yield={@yields.sum()}"
  for i, grams in @yields { line.add(" {Quarter.all[i].name}={grams}") }
  line
    + " duration={@duration} complete={yes_or_no(@is_complete)}"
    + " hold={yes_or_no(@is_held)} unusual={findings_text(@findings)}"
    + " to={@destination?.name else "jar"}"
}

// Returns a text such as "lf:blood,rr:conductivity", or "no".
fn findings_text(findings: [Finding?; 4]) -> Text {
  var parts = List<Text>()
  for i, finding in findings {
    if finding is some(what) { parts.push("{Quarter.all[i].name}:{what.name}") }
  }

  if parts.is_empty() { "no" } else { parts.join(",") }
}
