import ./cow { QuarterHistory }
import ./cup { Sample }
import ./units { hour }

const daisy: CowId = CowId(1)
const clover: CowId = CowId(2)

// A stall with two cows who are due, each of whose teats gives 1,000 grams in a milking.
type Rig {
  stall: Stall,
  tank: Tank = Tank(),
  now: Time = 8 * hour,
  events: List<Event> = [],
  stuck_teat: Int? = none,
  conductivities: [Int; 4] = [5_000; 4],
}

fn Rig.new() -> Rig {
  cow = Cow([QuarterHistory { daily_yield: 9_000, conductivity: 5_000 }; 4], 0)
  Rig { stall: Stall(Map.of_pairs([(daisy, cow), (clover, cow)])) }
}

fn Rig.signals(self) -> [Signal; 4] {
  var signals: [Signal; 4] = [:nothing; 4]
  :milking(visit) = @stall.phase else return signals
  for i, cup in visit.cluster.cups {
    if @stuck_teat == i { continue }
    sample = Sample {
      grams: if cup.grams < 1_000 { 10 } else { 0 },
      conductivity: @conductivities[i],
    }

    signals[i] = if cup.state is :on { :milk(sample) } else { :attached }
  }

  signals
}

fn Rig.wait(edit self, seconds: Seconds) {
  for _ in 0..seconds {
    @now += 1
    @stall.tick(@signals(), @now, edit @tank, edit @events)
  }
}

fn Rig.greet(edit self, cow: CowId) { @stall.greet(cow, @now, edit @events) }

// Waits until the stall is free, and returns what has been reported since the last call.
fn Rig.finish(edit self) -> List<Text> {
  while @stall.phase is not :idle { @wait(1) }
  replace(edit @events, []).map(event => event.line())
}

fn Rig.visit(edit self, cow: CowId) -> List<Text> {
  @greet(cow)
  @finish()
}

test "a cow who is due is milked, and is released if she comes straight back" {
  var rig = Rig()
  expect rig.visit(daisy) == [
    "event=admitted cow=1 verdict=due expected=12000 feed=4000",
    "event=cup cow=1 teat=lf result=done yield=1000",
    "event=cup cow=1 teat=rf result=done yield=1000",
    "event=cup cow=1 teat=lr result=done yield=1000",
    "event=cup cow=1 teat=rr result=done yield=1000",
    "event=milked cow=1 yield=4000 lf=1000 rf=1000 lr=1000 rr=1000 duration=150 complete=yes"
      + " hold=no unusual=no to=tank",
  ]
  expect rig.visit(daisy) == ["event=released cow=1 verdict=too_soon"]
  expect rig.visit(clover)[0].starts_with("event=admitted cow=2 ")
  expect rig.stall.totals == Totals { tank: 8_000 }
}

test "failed attachments are reported, and the cow may come straight back" {
  var rig = Rig { ..Rig(), stuck_teat: 2 }
  lines = rig.visit(daisy)
  expect lines.filter(line => line.contains(" teat=lr ")) == [
    "event=missed cow=1 teat=lr attempt=1",
    "event=missed cow=1 teat=lr attempt=2",
    "event=missed cow=1 teat=lr attempt=3",
    "event=cup cow=1 teat=lr result=failed yield=0",
  ]
  expect lines.any(line => line.contains(" lr=0 ") and line.contains(" complete=no"))

  rig.stuck_teat = none
  expect rig.visit(daisy)[0].starts_with("event=admitted cow=1 verdict=incomplete ")
  expect rig.visit(daisy) == ["event=released cow=1 verdict=too_soon"]
}

test "held milk goes down the drain, and the line is rinsed before the next cow" {
  var rig = Rig()
  rig.stall.apply(daisy, :hold(true))
  rig.greet(daisy)
  rig.wait(150 + 179)
  expect rig.stall.phase is :rinsing(1)
  lines = rig.finish().last_items(2)
  expect lines[0].ends_with(" to=drain") and lines[1] == "event=rinsed"

  _ = rig.visit(clover)
  expect rig.stall.totals == Totals { tank: 4_000, drain: 4_000 }
}

test "a hold at any second of a milking diverts all of it, even if it's lifted again" {
  var rig = Rig()
  rig.greet(daisy)
  rig.wait(each(0..150))
  rig.stall.apply(daisy, :hold(true))
  if each(false, true) { rig.stall.apply(daisy, :hold(false)) }
  expect rig.finish().last() == "event=rinsed"
  expect rig.stall.totals == Totals { drain: 4_000 }
}

test "a hold on another cow, or one that was lifted before the visit, diverts nothing" {
  var rig = Rig()
  rig.stall.apply(daisy, :hold(true))
  rig.stall.apply(daisy, :hold(false))
  rig.greet(daisy)
  rig.stall.apply(clover, :hold(true))
  expect not rig.finish().has("event=rinsed")
  expect rig.stall.totals == Totals { tank: 4_000 }
}

test "unusual milk from any quarter sends all of it to the bucket, and the line is rinsed" {
  var rig = Rig()
  teat = each(0..4)
  rig.conductivities[teat] = 5_750
  lines = rig.visit(daisy).last_items(2)
  expect lines[0].ends_with(" unusual={Quarter.all[teat].name}:conductivity to=bucket")
  expect lines[1] == "event=rinsed"
  expect rig.stall.totals == Totals { bucket: 4_000 }
}

test "unusual milk that's held is reported, and goes down the drain" {
  var rig = Rig { ..Rig(), conductivities: [7_000, 5_000, 5_000, 7_000] }
  rig.stall.apply(daisy, :hold(true))
  expect rig.visit(daisy)
    .last_items(2)[0]
    .ends_with(" hold=yes unusual=lf:conductivity,rr:conductivity to=drain")
}
