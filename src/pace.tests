// Sends a line as soon as it may after each pause, and returns the times, in milliseconds.
fn times_sent(take pace: Pace, pauses: [Int]) -> List<Int> {
  var now = 0, times = List<Int>()
  for pause in pauses {
    now += pause * 1000
    now += pace.delay(Instant(now))
    pace.spend(Instant(now))
    times.push(now / 1000)
  }

  times
}

test "a burst goes at once, and then a line in each interval" {
  expect times_sent(Pace.new(3, 100), [0; 6]) == [0, 0, 0, 100, 200, 300]
  expect times_sent(Pace.new(1, 0), [0; 3]) == [0, 0, 0]
}

test "a quiet spell earns lines back, up to one burst" {
  expect times_sent(Pace.new(2, 100), [0, 0, 150, 0, 9000, 0, 0])
    == [0, 0, 150, 200, 9200, 9200, 9300]
}

test "a slow write counts from its end" {
  var pace = Pace.new(1, 100)
  pace.spend(0)
  pace.postpone(5_000_000)
  expect pace.delay(5_000_000) == 100_000
}

type SmallBurst = Int where 1 <= it <= 4
type ShortInterval = Int where 1 <= it <= 100

test "each line goes at the first moment that keeps every stretch within the pace" (
  burst: SmallBurst,
  interval: ShortInterval,
  pauses: List<u8>,
) {
  times = times_sent(Pace.new(burst, interval), pauses.map(pause => Int(pause)))
  for last, time in times {
    var earliest = (times.get(last - 1) else 0) + pauses[last]
    for first in 0..last {
      earliest = max(earliest, times[first] + (last - first + 1 - burst) * interval)
    }

    expect time == earliest
  }
}
