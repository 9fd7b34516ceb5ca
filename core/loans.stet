// Remembers the passes that each worker has. A panic or a limit can end a worker at any point
// without ending the program, and it can't give them back then.
import tasks
import ./schedule { Pass }

// A worker's number is its place in `loans`, which it keeps for as long as it has passes.
pub type Loans { loans: List<Loan?> = [], ends_seen: Int = 0 }

type Loan { unit: tasks.UnitId, end_wake: tasks.EndWake, passes: List<Pass> = [] }

pub fn Loans.new() -> Loans { Loans {} }

// Notes which passes the calling worker now has. It gets a number with its first, and gives that up
// when it has none.
pub fn Loans.record(edit self, edit number: Size?, passes: [Pass], wake: tasks.Notify) {
  if passes.is_empty() {
    if number.take() is some(last) { @close(last) }
    return
  }

  own = number else @open(wake)
  @set_passes(own, passes)
  number = own
}

// Returns a number for the calling worker. If it's ended before `close`, that wakes another.
fn Loans.open(edit self, wake: tasks.Notify) -> Size {
  number = @loans.find_where(loan => loan is none) else @loans.size
  @loans.grow_to(number + 1, none)
  @loans[number] = Loan { unit: tasks.current_unit(), end_wake: wake.wake_one_at_end() }
  number
}

fn Loans.set_passes(edit self, number: Size, passes: [Pass]) {
  edit loan = @loans[number] else panic("a worker's loan is open until it ends")
  loan.passes.clear()
  loan.passes.extend(passes)
}

fn Loans.close(edit self, number: Size) {
  loan = @loans[number].take() else panic("a worker's loan is open until it ends")
  loan.end_wake.cancel()
}

// Whether any worker but the calling one has passes. Those that share a unit count as one.
pub fn Loans.has_other_worker(self) -> Bool {
  @loans.any(place => place is some(loan) and loan.unit != tasks.current_unit())
}

// Whether a worker may have been ended since the last `take_abandoned`.
pub fn Loans.may_be_abandoned(self) -> Bool { tasks.end_wake_count() != @ends_seen }

// Closes the loans of the workers that were ended, and returns each one's passes.
pub fn Loans.take_abandoned(edit self) -> List<List<Pass>> {
  @ends_seen = tasks.end_wake_count()
  var abandoned = List<List<Pass>>()
  for edit place in @loans {
    if place is some(loan) and loan.unit.has_ended() {
      abandoned.push(loan.passes)
      place = none
    }
  }

  abandoned
}
