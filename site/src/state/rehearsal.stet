// A run through the steps in real time, with no paper to waste.
import ../rules/progress { progress_at, start_of }
import ./job
import ./setup

var position = 0
pub var is_playing = false

// These are in ticks. The plan may have got shorter since the position was set.
pub live total = start_of(job.plan, job.plan.steps.size)
pub live elapsed = min(@position, @total)
pub live current = progress_at(job.plan, @elapsed)

pub fn seek(ticks: Int) {
  pause()
  @position = ticks
}

pub fn pause() { @is_playing = false }

pub fn play() {
  if @current is none { @position = 0 }
  @is_playing = true
}

task keep_time {
  run while @is_playing
  restart on setup.timer

  // Drawing takes time too, so the ticks are read from the clock and not counted.
  tick_ms = setup.timer.tick.tenths * 100
  (began, first) = (Clock.monotonic(), @elapsed)
  while @current is not none {
    await sleep(50ms)
    @position = first + (Clock.monotonic() - began).ms() / tick_ms
  }

  pause()
}
