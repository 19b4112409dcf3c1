// Interrupts a piece of work at one operation after another: each millimeter of the belt, each
// reading, and inside each write.
import ../machine { Fault, Offline }
import ../recycler { MemoryError, Refusal }
import ./rig { Rig }

pub type Interruption = power_cut | opened_cover

// Runs the work on a fresh rig for each trial, with the interruption one `step` of operations later
// each time. The check gets the rig as the work left it, and that number of operations. The trials
// stop short of `until`, or without that, after the first in which the work finishes. Returns the
// number of operations in the last one.
pub fn sweep(
  interruption: Interruption,
  fresh: fn() -> Rig,
  work: fn(edit Rig) fails Offline | Fault | Refusal | MemoryError,
  check: fn(edit Rig, Size),
  from: Size = 0,
  until: Size? = none,
  step: Size = 1,
) -> Size {
  var operations = from
  loop {
    var trial = fresh(), has_finished = true
    match interruption {
      :power_cut => {
        trial.machine.cut_power_after(operations)
        work(edit trial) catch Offline {} { has_finished = false }
      }
      :opened_cover => {
        trial.machine.open_cover_after(operations)
        work(edit trial) catch Fault(:cover_opened) { has_finished = false }
      }
    }

    check(edit trial, operations)
    is_last = if until is some(end) { operations + step >= end } else { has_finished }
    if is_last { return operations }
    operations += step
  }
}
