fn at(ms: Int) -> MonotonicTime { MonotonicTime.distant_past() + 1h + Duration.from_ms(ms) }

// What one copy of the server keeps from its looks.
type Observer { clearance: Clearance = Clearance {}, pending: PendingLook? = none }

fn Observer.see(edit self, ms: Int, blocking: List<Text> = [], open: List<Text> = []) {
  snapshot = Snapshot { database_time: Moment.from_ms(ms), blocking, open: blocking + open }
  @clearance.record(edit @pending, :saw(snapshot), at(ms))
}

fn Observer.heard(self, ms: Int) -> Int? { @clearance.heard_until(at(ms)).map(it => it.ms()) }

test "the checks stop when the looks do, and don't begin before them" {
  var observer = Observer {}
  expect observer.heard(0) is none
  observer.see(500)
  expect observer.heard(2_000) == 500 and observer.heard(4_000) is none
}

test "brief waits never pause the checks, even if every look finds one" {
  var observer = Observer {}
  observer.see(0)
  for ms in 500..60_000 by 500 {
    observer.see(ms, blocking: ["{ms}"], open: ["a backup"])
    expect observer.heard(ms) == ms - 500
  }
}

test "a lock holds the checks back until it ends, even if those who waited for it give up" {
  var observer = Observer {}
  observer.see(0)
  observer.see(500, blocking: ["psql"])
  for ms in [1_000, 1_500, 2_000] {
    observer.see(ms, open: ["psql"])
    expect observer.heard(ms) == 0
  }

  is_over = each(true, false)
  observer.see(2_500, open: if is_over { [] } else { ["psql"] })
  observer.see(40_000)
  expect (observer.heard(40_000) is not none) == is_over
  observer.see(50_000)
  expect observer.heard(50_000) == 50_000
}
