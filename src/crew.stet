// Runs a function on as many cores as the system allows. `cores.each` would stop the program if a
// limit on open files or on threads refused one.
import cores
import tasks

// Calls `work(core, count)` for each core below `count`, which is from 1 to `wanted`, and returns
// once they've all ended. The first failure cancels the other calls' waits.
pub fn each_core<E: Copy>(wanted: Size, work: concurrent fn(Size, Size) fails E) {
  with Helpers = cores.Crew<Size>.new(), Team<E> = Roster<E> {} {
    cores.with_threads(Helpers, () => lead(wanted, work), core => help(core, work))
  }
}

fn lead<E: Copy>(wanted: Size, work: concurrent fn(Size, Size) fails E) {
  var count: Size = 1
  while count < wanted and Helpers.start(count) { count += 1 }
  Team<E>.begin(count)
  changed.wake_all()

  // Watching for helpers takes another stack, which a low limit on memory may have no room for.
  if count == 1 { return work(0, 1) }
  _ = tasks.all(
    () => work(0, count),
    () => {
      _ = changed.wait_until(forever, () => Team<E>.is_over())
      if Team<E>.first_failure() is some(failure) { fail failure }
    },
  )
}

fn help<E: Copy>(core: Size, work: concurrent fn(Size, Size) fails E) {
  if changed.wait_until(forever, () => Team<E>.count() > 0) {
    work(core, Team<E>.count()) catch failure { Team<E>.record(failure) }
  }

  Team<E>.end_helper()
  changed.wake_all()
}

const changed = tasks.Notify.new()

locked port Helpers = cores.Crew<Size>

port Team<F> {
  begin(count: Size)
  count() -> Size  // This is 0 until it's known.
  record(take failure: F)
  end_helper()
  is_over() -> Bool
  first_failure() -> F?
}

locked type Roster<F: Owned> { cores: Size = 0, helpers_ended: Int = 0, failure: F? = none }

Roster<F: Copy + Owned> is Team<F> {
  fn begin(edit self, count: Size) { @cores = count }

  fn count(self) -> Size { @cores }

  fn record(edit self, take failure: F) {
    if @failure is none { @failure = failure }
  }

  fn end_helper(edit self) { @helpers_ended += 1 }

  fn is_over(self) -> Bool { @failure is not none or @helpers_ended == @cores - 1 }

  fn first_failure(self) -> F? { @failure }
}
