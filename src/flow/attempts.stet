// try statements. Any call, lookup or operation in the body may raise, and any handler may catch
// it.
part of flow

// Notes that the code here may jump to a handler.
fn Walker.may_raise(edit self) {
  edit raised = @raised else return
  if not @state.is_live { return }

  // A later point with the same values adds nothing.
  is_covered = raised.last() is some(last)
    and last.guard == @state.guard.first_items(last.guard.size)
    and last.values == @state.values
  if not is_covered { raised.push(@state) }
}

fn Walker.run_attempt(edit self, attempt: Attempt) {
  start = @state
  earlier_exits = @frame.exit_counts()
  var raised = @run_protected(attempt.body)

  // If nothing seems able to raise, the handlers are there for something such as an import.
  if raised.is_empty() and not attempt.handlers.is_empty() { raised.push(start) }

  var uncaught = raised + @run_protected(attempt.otherwise), ends: List<State> = [@state.leave()]
  @merge_all(raised)
  caught = @state.leave()
  for handler in attempt.handlers {
    @state = caught
    uncaught.append(@run_protected(handler))
    ends.push(@state.leave())
  }

  if edit @raised is some(outer) { outer.extend(uncaught) }
  if attempt.cleanup.is_empty() { return @merge_all(ends) }

  // Only the normal path goes on after the cleanup. If there's no room to walk it twice, all do.
  @merge_all(uncaught + @frame.exits_since(earlier_exits))
  repetitions = @repetitions
  if @make_room_for(2) {
    @run(attempt.cleanup)
    @may_raise()
    @state.is_live = false
  }

  @merge_all(ends)
  @run(attempt.cleanup)
  @repetitions = repetitions
}

// The returns, the breaks and the continues that are waiting to be merged.
fn Frame.exits(self) -> List<[State]> {
  if @loops.last() is some(last) {
    [@returns[..], last.breaks[..], last.continues[..]]
  } else {
    [@returns[..]]
  }
}

fn Frame.exit_counts(self) -> List<Size> { @exits().map(states => states.size) }

fn Frame.exits_since(self, counts: [Size]) -> List<State> {
  var since = List<State>()
  for kind, states in @exits() { since.extend(states[counts[kind]..]) }
  since
}

// Runs the block, and returns the states in which it may raise.
fn Walker.run_protected(edit self, block: Block) -> List<State> {
  outer = replace(edit @raised, some([]))
  @run(block)
  replace(edit @raised, outer) else panic("it was set above")
}
