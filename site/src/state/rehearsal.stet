// A run through the steps in real time, with no paper to waste.
import ../rules/progress { progress_at, start_of }
import ../rules/units { Tenths, Ticks }
import ./job
import ./setup

// This isn't in ticks, so that it means the same if the timer's tick is changed.
var position: Tenths = 0

// When it last began to play, and from what position. This is none while it's paused.
var began: (MonotonicTime, Tenths)? = none
pub live is_playing = @began is not none

// These are in ticks. The plan may have got shorter since the position was set.
pub live total = start_of(job.plan, job.plan.steps.size)
pub live elapsed = min(@position / setup.timer.tick.tenths, @total)
pub live current = progress_at(job.plan, @elapsed)

pub fn seek(ticks: Ticks) {
  pause()
  @position = ticks * setup.timer.tick.tenths
}

pub fn pause() { @began = none }

pub fn play() {
  if @current is none { @position = 0 }
  @began = (Clock.monotonic(), @position)
}

task keep_time {
  run while @is_playing

  // Drawing takes time too, so the position is read from the clock and not counted.
  while @current is not none {
    await sleep(50ms)
    (moment, first) = @began else return
    @position = first + (Clock.monotonic() - moment).ms() / 100
  }

  pause()
}
