// One deposit or payout, from its start to its outcome.

pub type Ending = credited | returned | paid | not_paid

// A deposit is `accepting`, and then `storing` if it's confirmed or `returning` if it's canceled. A
// payout is `gathering` behind the shutter, and then `presenting`, or `withdrawing` to the stores.
pub type Phase =
  | unused
  | accepting
  | storing
  | returning
  | gathering
  | presenting
  | withdrawing
  | ended(Ending)

pub data Job {
  // Jobs are numbered from 1.
  number: Size = 0,
  phase: Phase = :unused,
  // The deposit's total, or the payout that was asked for.
  amount: Size = 0,
  // How much of that is known to have been credited, returned or paid.
  settled: Size = 0,
  // Whether some note couldn't be accounted for during the job.
  has_lost_track: Bool = false,
}

pub fn Phase.is_idle(self) -> Bool { self is :unused | :ended(_) }

// During a payout the slot holds the kiosk's notes. At other times, what's there is the customer's.
pub fn Phase.is_payout(self) -> Bool { self is :gathering | :presenting | :withdrawing }

// An outcome that may have been reported is never changed.
pub fn Job.lose_track(edit self) {
  if not @phase.is_idle() { @has_lost_track = true }
}
