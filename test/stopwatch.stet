// Times the jobs of the scripts in this folder.
import tasks

// Most jobs take a second or two at most, so this leaves room for a slow machine.
pub const usual_limit = 10s

pub data Stopwatch { is_too_slow: Bool = false }

// A job that computes for twice its limit ends the script, since it might otherwise take hours.
pub fn Stopwatch.time<T: Copy + Owned, E: Copy>(
  edit self,
  name: Str,
  limit: Duration = usual_limit,
  job: concurrent fn() -> T fails E,
) -> T fails E {
  start = Clock.monotonic()
  answer = tasks.isolated(
    limits: tasks.Limits { cpu: :total(limit * 2) },
    job,
  ) catch tasks.StopReport(report) {
    Console.print("{name}: {report}")
    panic("a job was stopped")
  }

  elapsed = Clock.monotonic() - start
  Console.print("{name}: {elapsed.ms()} ms{if elapsed > limit { ", too slow" } else { "" }}")
  if elapsed > limit { @is_too_slow = true }
  answer
}

// A script's argument multiplies the sizes of some jobs, to show how their times grow.
pub fn size_factor() -> Size {
  [argument] = Env.args() else return 1
  argument.to_int() else panic("the size is a number")
}

// Times one of those jobs, which returns whether its answer was right. Its limit grows with it.
pub fn Stopwatch.check_scaled<E: Copy>(edit self, name: Str, job: concurrent fn() -> Bool fails E)
    fails E {
  if not @time(name, usual_limit * size_factor().pow(4), job) {
    panic("{name} gave a wrong answer")
  }
}

pub fn Stopwatch.exit_code(self) -> u8 {
  if @is_too_slow { 1 } else { 0 }
}
