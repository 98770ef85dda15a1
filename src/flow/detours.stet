// Code that's walked to find something out, after which the walker goes back. The terms that were
// made on the way always stay, and so do the display calls that were reached.
part of flow

// What's put back after each kind of detour. The `exits` are the returns, breaks and raises that
// are waiting to be merged. The `statements` are those that the outermost call has left.
table Detour   | state: Bool | exits: Bool | journal: Bool | statements: Bool {
  // A helper may never be called, and so leaves no trace. Its exits are its own.
  helper_trial | true        | false       | true          | true

  // The loop's real rounds start where this did, but need its journal, to know what a round uses
  // and leaves. Its statements count, as part of the work that following the loop takes.
  rehearsal    | true        | true        | false         | false

  // These rounds may have to be walked again from the start, and only count once. What they've used
  // stays true of the next try.
  first_rounds | true        | true        | false         | true

  // Each goes on from the last, and the rehearsal that they're in puts back the rest. They mustn't
  // change any sentence, as they would by using a value, or by leaving no room for a later call.
  error_round  | false       | false       | true          | true
}

// It only has what will be put back, since copying the rest can be slow.
type Checkpoint {
  state: State?,
  exits: (Frame, List<State>?)?,
  journal: Journal?,
  statements_left: Int?,
}

fn Walker.checkpoint(self, detour: Detour) -> Checkpoint {
  Checkpoint {
    state: if detour.state { @state } else { none },
    exits: if detour.exits { (@frame, @raised) } else { none },
    journal: if detour.journal { @journal } else { none },
    statements_left: if detour.statements { @statements_left } else { none },
  }
}

fn Walker.go_back(edit self, take checkpoint: Checkpoint) {
  Checkpoint { state, exits, journal, statements_left } = take checkpoint
  if take state is some(saved) { @state = saved }
  if take exits is some((frame, raised)) { (@frame, @raised) = (frame, raised) }
  if take journal is some(saved) { @journal = saved }
  if statements_left is some(saved) { @statements_left = saved }
}

// The calls, loops and try statement that the walk is inside. By default, there are none.
type Surroundings { callers: List<Caller> = [], repetitions: Int = 1, raised: List<State>? = none }

// Returns those that it had.
fn Walker.swap_surroundings(edit self, take others: Surroundings) -> Surroundings {
  Surroundings {
    callers: replace(edit @callers, take others.callers),
    repetitions: replace(edit @repetitions, others.repetitions),
    raised: replace(edit @raised, take others.raised),
  }
}
