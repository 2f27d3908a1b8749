// Tells the user when a run is taking a while. How long one takes depends on the vehicles, the
// drivers and all of the stretches together, so this goes by the clock.
import cores
import tasks

const patience = 3s

// The work never waits, so it takes another thread to watch the clock.
locked port Watcher = cores.Crew<Duration>
locked port Progress = Run { finish, is_finished }

type Run { is_done: Bool = false }

fn Run.finish(edit self) { @is_done = true }

fn Run.is_finished(self) -> Bool { @is_done }

pub fn warn_if_slow(work: concurrent fn() -> Text) -> Text {
  finished = tasks.Notify.new()
  with Watcher = cores.Crew<Duration>.new(), Progress = Run {} {
    cores.with_threads(
      Watcher,
      () => {
        _ = Watcher.start(patience)  // If there's no thread to be had, only the warning is lost.
        output = work()
        Progress.finish()
        finished.wake_all()
        output
      },
      limit => {
        if not finished.wait_until(limit, () => Progress.is_finished()) {
          Log.line("curb: still working. Exact figures for this street may take minutes or hours")
        }
      },
    )
  }
}
