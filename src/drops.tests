import sim
import system

shared type TimedLog { lines: List<(MonotonicTime, Text)> = [] }

TimedLog is Log {
  fn line(edit self, s: LogLine) { @lines.push((Clock.monotonic(), "{s}")) }

  fn record(self, _record: system.LogRecord) { panic("drops are logged as lines") }

  fn is_enabled(self, _level: system.LogLevel) -> Bool { true }
}

with Log = TimedLog {}, Drops = Unlogged()

fn count_in(line: Str) -> Int {
  if line == "dropped a request: too busy to answer in time" { return 1 }
  count = line.words().get(1)?.to_int() else panic("there's no number in {line}")
  expect count > 1 and line == "dropped {count} requests: too busy to answer in time"
  count
}

// Each request is a task of its own, as in the server.
fn drop_together(count: Size) { _ = tasks.map_index(count, _ => Drops.add()) }

test "300 drops get a line or two, and one more a minute later gets its own" {
  tasks.cancel_when(() => {
    _ = tasks.sleep(each(0ms, 999ms, 1000ms, 2500ms))
    drop_together(300)
    _ = tasks.sleep(2s)
    burst = Log.lines.size
    expect 1 <= burst <= 2 and Log.lines.sum(((_, line)) => count_in(line)) == 300

    _ = tasks.sleep(1m)
    drop_together(1)
    _ = tasks.sleep(1m)
    expect Log.lines[burst..] is [(_, "dropped a request: too busy to answer in time")]
  }, log_each_second)
}

type PauseMs = Int where 0 <= it <= 2500
type BurstSize = Int where 1 <= it <= 20

test "however drops come, lines are a second apart, and each drop is in one within a second" (
  bursts: List<(PauseMs, BurstSize)>,
) {
  sim.set_max_delay(10ms)
  var drops = List<(MonotonicTime, Int)>()
  simulate(
    only: [],
    () => tasks.cancel_when(() => {
      for (pause, size) in bursts {
        _ = tasks.sleep(1ms * pause)
        drop_together(size)
        drops.push((Clock.monotonic(), size))
      }

      _ = tasks.sleep(5s)
    }, log_each_second),
  )

  lines = Log.lines
  expect lines.sum(((_, line)) => count_in(line)) == bursts.sum(((_, size)) => size)
  for i in 1..lines.size { expect lines[i].0 - lines[i - 1].0 >= 1s }

  var dropped = 0
  for (at, size) in drops {
    dropped += size
    in_time = lines.filter(((logged_at, _)) => logged_at - at <= 1100ms)
    expect in_time.sum(((_, line)) => count_in(line)) >= dropped
  }
}
