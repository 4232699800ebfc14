fn at(ms: Int) -> MonotonicTime { MonotonicTime.distant_past() + 1h + Duration.from_ms(ms) }

fn Lookout.see(edit self, ms: Int, blocking: List<Text> = [], open: List<Text> = []) {
  @record(Sight { database_time: Moment.from_ms(ms), blocking, open: blocking + open }, at(ms))
}

fn Lookout.heard(self, ms: Int) -> Int? { @outlook.heard_until(at(ms)).map(it => it.ms()) }

test "the checks stop when the looks do, and don't begin before them" {
  var lookout = Lookout { outlook: Outlook {} }
  expect lookout.heard(0) is none
  lookout.see(500)
  expect lookout.heard(2_000) == 500 and lookout.heard(4_000) is none
}

test "brief waits never pause the checks, even if every look finds one" {
  var lookout = Lookout { outlook: Outlook {} }
  lookout.see(0)
  for ms in 500..60_000 by 500 {
    lookout.see(ms, blocking: ["{ms}"], open: ["a backup"])
    expect lookout.heard(ms) == ms - 500
  }
}

test "a lock holds the checks back until it ends, even if those who waited for it give up" {
  var lookout = Lookout { outlook: Outlook {} }
  lookout.see(0)
  lookout.see(500, blocking: ["psql"])
  for ms in [1_000, 1_500, 2_000] {
    lookout.see(ms, open: ["psql"])
    expect lookout.heard(ms) == 0
  }

  is_over = each(true, false)
  lookout.see(2_500, open: if is_over { [] } else { ["psql"] })
  lookout.see(40_000)
  expect (lookout.heard(40_000) is not none) == is_over
  lookout.see(50_000)
  expect lookout.heard(50_000) == 50_000
}
