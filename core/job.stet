// One deposit or payout, from its start to its outcome. A sale is a way to end a deposit.

pub type Ending = credited | returned | paid | not_paid | sold

// A deposit is `accepting`, and then `storing` if it's confirmed or `returning` if it's canceled. A
// payout is `gathering` behind the shutter, and then `presenting`, or `withdrawing` to the stores.
// A sale takes a deposit through a payout's phases for its change. It's then `storing` if the
// change was presented, and otherwise `accepting` again or `returning`.
pub type Phase =
  | unused
  | accepting
  | storing
  | returning
  | gathering
  | presenting
  | withdrawing
  | ended(Ending)

pub data Job {
  // Jobs are numbered from 1.
  number: Size = 0,
  phase: Phase = :unused,
  // The deposit's total, without any notes that were given back, or the payout that was asked for.
  amount: Size = 0,
  // How much of that is known to have been credited, returned or paid. A sale credits its price.
  settled: Size = 0,
  // Whether some note couldn't be accounted for during the job.
  has_lost_track: Bool = false,
  // This is set while a sale is tried, and stays only if it's made.
  price: Size? = none,
  // The change that a sale has paid.
  change: Size = 0,
  // Whether the deposit has to be returned once an unmade sale's change is out of the slot.
  must_return: Bool = false,
}

// Whether the job is a sale that has been made. Its notes may still be on their way to the stores.
pub fn Job.is_sold(self) -> Bool { @price is not none and @phase is :storing | :ended(:sold) }

// What a payout or a sale has to present.
pub fn Job.amount_due(self) -> Int { @amount - (@price else 0) }

pub fn Phase.is_idle(self) -> Bool { self is :unused | :ended(_) }

// During a payout the slot holds the kiosk's notes. At other times, what's there is the customer's.
pub fn Phase.is_payout(self) -> Bool { self is :gathering | :presenting | :withdrawing }

// Whether the notes that move in this phase are the kiosk's. A deposit's are the customer's until
// it's confirmed or sold.
pub fn Phase.moves_kiosk_notes(self) -> Bool { self is not :accepting | :returning }

// An outcome that may have been reported is never changed.
pub fn Job.lose_track(edit self) {
  if not @phase.is_idle() { @has_lost_track = true }
}
