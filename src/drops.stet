// Counts the requests that were dropped, and logs them together, so that an overload can't bury
// the log's other lines.
import tasks

pub shared port Drops = Unlogged { add, take_count }

pub type Unlogged { count: Size }

pub fn Unlogged.new() -> Unlogged { Unlogged { count: 0 } }

fn Unlogged.add(edit self) { @count += 1 }

fn Unlogged.take_count(edit self) -> Size { replace(edit @count, 0) }

// Runs until it's canceled.
pub fn log_each_second() {
  while tasks.sleep(1s) is :woke {
    match Drops.take_count() {
      0 => {}
      1 => Log.line("dropped a request: too busy to answer in time")
      count => Log.line("dropped {count} requests: too busy to answer in time")
    }
  }
}
