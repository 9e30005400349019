import ./cow { QuarterHistory }
import ./cup { Sample }
import ./units { hour }

const daisy: CowId = CowId(1)
const clover: CowId = CowId(2)

// A stall with two cows who are due, each of whose teats gives 1,000 grams in a milking.
type Rig { stall: Stall, now: Time = 8 * hour, events: List<Event> = [], stuck_teat: Int? = none }

fn Rig.new() -> Rig {
  cow = Cow([QuarterHistory { daily_yield: 9_000 }; 4], 0)
  Rig { stall: Stall(Map.of_pairs([(daisy, cow), (clover, cow)])) }
}

fn Rig.signals(self) -> [Signal; 4] {
  var signals: [Signal; 4] = [:nothing; 4]
  :milking(visit) = @stall.phase else return signals
  for i, cup in visit.cluster.cups {
    if @stuck_teat == i { continue }
    sample = Sample { grams: if cup.grams < 1_000 { 10 } else { 0 } }
    signals[i] = if cup.state is :on { :milk(sample) } else { :attached }
  }

  signals
}

fn Rig.wait(edit self, seconds: Seconds) {
  for _ in 0..seconds {
    @now += 1
    @stall.tick(@signals(), @now, edit @events)
  }
}

fn Rig.greet(edit self, cow: CowId) { @stall.greet(cow, @now, edit @events) }

// Waits until the stall is free, and returns what has been reported since the last call.
fn Rig.finish(edit self) -> List<Text> {
  while @stall.phase is not :idle { @wait(1) }
  replace(edit @events, []).map(event => event.line())
}

fn Rig.visit(edit self, cow: CowId) -> List<Text> {
  @greet(cow)
  @finish()
}

test "a cow who is due is milked, and is released if she comes straight back" {
  var rig = Rig()
  expect rig.visit(daisy) == [
    "event=admitted cow=1 verdict=due expected=12000",
    "event=cup cow=1 teat=lf result=done yield=1000",
    "event=cup cow=1 teat=rf result=done yield=1000",
    "event=cup cow=1 teat=lr result=done yield=1000",
    "event=cup cow=1 teat=rr result=done yield=1000",
    "event=milked cow=1 yield=4000 lf=1000 rf=1000 lr=1000 rr=1000 duration=150 complete=yes",
  ]
  expect rig.visit(daisy) == ["event=released cow=1 verdict=too_soon"]
  expect rig.visit(clover)[0].starts_with("event=admitted cow=2 ")
  expect rig.stall.tank == 8_000
}

test "failed attachments are reported, and the cow may come straight back" {
  var rig = Rig { ..Rig(), stuck_teat: 2 }
  lines = rig.visit(daisy)
  expect lines.filter(line => line.contains(" teat=lr ")) == [
    "event=missed cow=1 teat=lr attempt=1",
    "event=missed cow=1 teat=lr attempt=2",
    "event=missed cow=1 teat=lr attempt=3",
    "event=cup cow=1 teat=lr result=failed yield=0",
  ]
  expect lines.any(line => line.contains(" lr=0 ") and line.contains(" complete=no"))

  rig.stuck_teat = none
  expect rig.visit(daisy)[0].starts_with("event=admitted cow=1 verdict=incomplete ")
  expect rig.visit(daisy) == ["event=released cow=1 verdict=too_soon"]
}
