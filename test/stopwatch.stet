// Times the jobs of the scripts in this folder.
import tasks

// Most jobs take a second or two at most, so this leaves room for a slow machine.
pub const usual_limit = 10s

pub type Stopwatch { pub is_too_slow: Bool = false }

// A job that computes for twice its limit ends the script, since it might otherwise take hours.
pub fn Stopwatch.time<T: Copy + Owned, E: Copy>(
  edit self,
  name: Str,
  limit: Duration = usual_limit,
  job: concurrent fn() -> T fails E,
) -> T fails E {
  start = Clock.monotonic()
  answer = tasks.isolated(
    limits: tasks.Limits { cpu: :total(limit * 2) },
    job,
  ) catch tasks.StopReport(report) {
    Console.print("{name}: {report}")
    panic("a job was stopped")
  }

  elapsed = Clock.monotonic() - start
  Console.print("{name}: {elapsed.ms()} ms{if elapsed > limit { ", too slow" } else { "" }}")
  if elapsed > limit { @is_too_slow = true }
  answer
}
