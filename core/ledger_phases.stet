// Takes a job from one phase to the next.
part of ledger

pub fn Ledger.begin_deposit(edit self) {
  require @job.phase.is_idle()

  @job = Job { number: @job.number + 1, phase: :accepting }
}

// From here on the deposit is credited, whatever happens to its notes on the way to the stores.
pub fn Ledger.confirm_deposit(edit self) {
  require @job.phase is :accepting, @holds_exactly(:drum, @job.amount)

  @job.phase = :storing
  @job.settled = @job.amount
}

pub fn Ledger.cancel_deposit(edit self) {
  require @job.phase is :accepting

  @job.phase = :returning
}

pub fn Ledger.begin_payout(edit self, amount: Size) {
  require @job.phase.is_idle()

  @job = Job { number: @job.number + 1, phase: :gathering, amount }
}

// Starts on the change. If none is due, the sale is made here.
pub fn Ledger.begin_sale(edit self, price: Size) {
  require @job.phase is :accepting, price <= @job.amount

  @job.price = price

  // allow(slow-guard): It adds up the drum's notes once for each sale.
  if price < @job.amount { @job.phase = :gathering } else { @confirm_deposit() }
}

// Moves on to presenting the payout if it's all in the slot, and says whether it did.
pub fn Ledger.complete_payout(edit self) -> Bool {
  require @job.phase is :gathering

  if not @holds_exactly(:slot, @job.amount_due()) { return false }
  if @job.price is not none and not @holds_exactly(:drum, @job.amount) { return false }
  @job.phase = :presenting
  true
}

pub fn Ledger.abandon_payout(edit self) {
  require @job.phase is :gathering | :presenting

  @job.phase = :withdrawing
}

// Books the slot's notes as paid, once the shutter has opened on them. That ends a payout, or makes
// a sale.
pub fn Ledger.book_as_paid(edit self) {
  require @job.phase is :presenting

  shown = replace(edit @piles[Holder.slot.index()], Pile {}).value()
  @totals.paid += shown
  @job = if @job.price is some(price) {
    Job { ..@job, phase: :storing, settled: price, change: shown }
  } else {
    Job { ..@job, phase: :ended(:paid), settled: shown }
  }
}

// Ends a phase that moves notes out of the drum or the slot, once they're all out.
pub fn Ledger.end_draining(edit self) {
  require @movement is :still

  // An unmade sale's deposit is the customer's again only once the slot has none of its change.
  claim if @job.phase is :accepting | :returning {
    @pile(:slot).is_counted and worth(@pile(:slot).notes) == 0
  }

  claim if @job.phase is :accepting { not (old @job.must_return) and not @job.has_lost_track }

  match @job.phase {
    :storing => @job.phase = :ended(if @job.is_sold() { :sold } else { :credited })
    :returning => @job.phase = :ended(:returned)
    :withdrawing if @holds_exactly(:slot, 0) => {
      @job = Job { ..@job, phase: after_withdrawal(@job), price: none, must_return: false }
    }
    :withdrawing | :accepting | :gathering | :presenting | :unused | :ended(_) =>
      panic("it can't end here")
  }
}

fn after_withdrawal(current: Job) -> Phase {
  if current.price is none { return :ended(:not_paid) }
  if current.must_return or current.has_lost_track { :returning } else { :accepting }
}

// Whether every note that an abandoned payout put in the slot is known to be out again. Any that
// are still there lay under the payout, so they're a customer's that a wrong reading missed.
pub fn Ledger.is_withdrawn(self) -> Bool {
  @job.phase is :withdrawing and not @job.has_lost_track and @holds_exactly(:slot, 0)
}
