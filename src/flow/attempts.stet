// try statements. Any call, lookup or operation in the body may raise, and any handler may catch
// it.
part of flow

// Notes that the code here may jump to a handler.
fn Walker.may_raise(edit self) {
  edit raised = @raised else return
  if not @state.is_live { return }

  // A later point with the same values adds nothing.
  is_covered = raised.last() is some(last)
    and last.guard == @state.guard.first_items(last.guard.size)
    and last.values == @state.values
  if not is_covered { raised.push(@state) }
}

fn Walker.run_attempt(edit self, attempt: Attempt) {
  start = @state
  earlier_exits = @frame.exit_counts()
  var raised = @run_protected(attempt.body)

  // If nothing seems able to raise, the handlers are there for something such as an import.
  if raised.is_empty() and not attempt.handlers.is_empty() { raised.push(start) }

  var uncaught = raised + @run_protected(attempt.otherwise), ends: List<State> = [@state.leave()]
  @merge_all(raised)
  caught = @state.leave()
  for handler in attempt.handlers {
    @state = caught
    uncaught.append(@run_protected(handler))
    @forget_caught(handler)
    ends.push(@state.leave())
  }

  if attempt.cleanup.is_empty() {
    if edit @raised is some(outer) { outer.extend(uncaught) }
    return @merge_all(ends)
  }

  var exits = @frame.take_exits(earlier_exits)
  exits.push(Exit { way: :raising, states: uncaught })
  exits.push(Exit { way: :going_on, states: ends })
  exits.retain(exit => exit.states.any(state => state.is_live))
  @run_cleanup(attempt.cleanup, exits)
}

type Way = returning | breaking | continuing | raising | going_on
type Exit { way: Way, states: List<State> }

// Each way out passes through the cleanup. If there's no room to walk it for each, they share a
// walk.
fn Walker.run_cleanup(edit self, cleanup: Block, exits: [Exit]) {
  repetitions = @repetitions
  if exits.size > 1 and @make_room_for(exits.size) {
    for at, _ in exits { @run_cleanup(cleanup, exits[at..at + 1]) }
    @repetitions = repetitions
    return
  }

  for exit in exits { @merge_all(exit.states) }
  result = @state.values.get(:result)
  @run(cleanup)

  // A call in the cleanup has a result of its own.
  if result is some(value) { @state.set(:result, value) }
  cleaned = @state.leave()
  for exit in exits {
    @state = cleaned
    match exit.way {
      :returning => @frame.returns.push(@state.leave())
      :breaking | :continuing => @exit_round(is_break: exit.way is :breaking)
      :raising => {
        @may_raise()
        @state.is_live = false
      }
      :going_on => {}
    }
  }
}

// How many returns, breaks and continues are waiting to be merged.
fn Frame.exit_counts(self) -> (Size, Size, Size) {
  (@returns.size, @loops.last()?.breaks.size else 0, @loops.last()?.continues.size else 0)
}

fn Frame.take_exits(edit self, earlier: (Size, Size, Size)) -> List<Exit> {
  var exits: List<Exit> = [Exit { way: :returning, states: @returns.split_off(earlier.0) }]
  if edit @loops.last() is some(last) {
    exits.push(Exit { way: :breaking, states: last.breaks.split_off(earlier.1) })
    exits.push(Exit { way: :continuing, states: last.continues.split_off(earlier.2) })
  }

  exits
}

// Runs the block, and returns the states in which it may raise.
fn Walker.run_protected(edit self, block: Block) -> List<State> {
  outer = replace(edit @raised, some([]))
  @run(block)
  replace(edit @raised, outer) else panic("it was set above")
}
