import ./cup { Sample, Signal }
import ./units { hour }

const dry: Sample = Sample { grams: 0, conductivity: 0 }

// Returns a cluster that has ended, in which only the first `reached` cups found their teats.
fn ended_cluster(reached: Int) -> Cluster {
  var cluster = Cluster()
  while not cluster.has_ended() {
    var signals: [Signal; 4] = [:nothing; 4]
    for i in 0..reached {
      signals[i] = if cluster.cups[i].state is :on { :milk(dry) } else { :attached }
    }

    _ = cluster.sense(signals)
  }

  cluster
}

test "a cow may return early until she has been milked completely" {
  var cow = Cow([QuarterHistory { daily_yield: 9_000, conductivity: 5_000 }; 4], 0)
  cow.record_milking(8 * hour, ended_cluster(3))
  expect cow.standing(8 * hour).verdict() == :incomplete
  expect cow.standing(8 * hour).expected_yield == 3_000
  expect cow.standing(12 * hour).is_overdue()

  cow.record_milking(12 * hour, ended_cluster(4))
  expect cow.standing(13 * hour).verdict() == :too_soon
}
