// Whether a vector is inside a call of `Vector.run`, and whether that run is spent.
//
// Each try starts a run's function over, so an operation that had finished would be made again. The
// first one that finishes therefore spends the run, and the vector refuses every other until the
// run ends.
//
// The function may start an inner run. That's spent if the outer one is, and spending it spends the
// outer one too, so only the end of the outermost run lets operations finish again.
//
// The function may also put another vector in the place of the one that it was given. That vector
// joins the run at the next try, or when an inner run ends. It can't tell when it was put there, so
// if it has ever finished an operation, it takes the run as spent. The vector that was taken out is
// never told that the run has ended.

// Tells one of a vector's runs from its others.
pub type RunId = Int

pub type Runs {
  pub readonly current: RunId? = none,  // The innermost run that's under way.
  pub readonly is_spent: Bool = false,
  has_ever_finished: Bool = false,
  last_id: RunId = 0,
}
  claim if @is_spent { @current is not none }

pub fn Runs.new() -> Runs { Runs {} }

// Notes that an operation has finished, in a run or outside one.
pub fn Runs.finish_call(edit self) {
  claim @is_spent == (@current is not none)

  @has_ever_finished = true
  @is_spent = @current is not none
}

// Returns the run around this one, if there is one, to give to `end`.
pub fn Runs.begin(edit self) -> RunId? {
  run = @new_id()
  replace(edit @current, run)
}

// Brings a vector that was put in another's place into a run. It does nothing to any other.
pub fn Runs.join(edit self) {
  if @current is none { @resume(@new_id()) }
}

pub fn Runs.end(edit self, outer: RunId?) {
  if outer is some(run) { @resume(run) } else { (@current, @is_spent) = (none, false) }
}

// Goes on with a run that has already begun, with this vector or without it.
fn Runs.resume(edit self, run: RunId) {
  if @current is none { @is_spent = @has_ever_finished }
  @current = run
}

fn Runs.new_id(edit self) -> RunId {
  @last_id += 1
  @last_id
}
