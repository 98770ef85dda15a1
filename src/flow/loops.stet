// Loops. One over a short, known list is followed item by item. Any other is followed for no
// rounds, one or two, each of which stands for any round, and text that could take more rounds to
// make is marked.
part of flow

// The most times that loops, all together, make one statement be walked.
const max_repetitions = 64

// Returns whether the code ahead may be walked that many times, and if so counts them.
fn Walker.make_room_for(edit self, times: Int) -> Bool {
  has_room = @repetitions * times <= max_repetitions
  if has_room { @repetitions *= times }
  has_room
}

type LoopExits { id: TermId, breaks: List<State> = [], continues: List<State> = [] }

fn Walker.run_loop(edit self, repeat: Loop) {
  id = @terms.fresh()
  @frame.loops.push(LoopExits { id })
  items = if repeat.target is none { none } else { some(@iterated(repeat.source)) }
  if items is some(list) and @known_items(list) is some(known) {
    @run_each(repeat, known)
  } else {
    @run_any_number(repeat, items)
  }

  exits = @frame.loops.pop() else panic("it was pushed above")
  @run(repeat.otherwise)
  @merge_all(take exits.breaks)
}

// Python's parser accepts a break outside a loop, though its compiler doesn't.
fn Walker.exit_round(edit self, is_break: Bool) {
  left = @state.leave()
  edit exits = @frame.loops.last() else return
  if is_break { exits.breaks.push(left) } else { exits.continues.push(left) }
}

fn Walker.run_round(edit self, repeat: Loop, item: TermId?) {
  if (repeat.target, item) is (some(target), some(value)) { @assign(target, @allocate(value)) }
  @run(repeat.body)
  @merge_all(replace(edit @frame.loops[@frame.loops.size - 1].continues, []))
}

fn Walker.run_each(edit self, repeat: Loop, items: [KnownItem]) {
  outer = replace(edit @repetitions, @repetitions * max(items.size, 1))
  for item in items {
    skipped = item.conditions.map(condition => @split(condition))
    @run_round(repeat, item.part.reference())
    @merge_all(skipped)
  }

  @repetitions = outer
}

fn Walker.run_any_number(edit self, repeat: Loop, items: TermId?) {
  skipped = @split(items else @value(repeat.source))
  var changes = if @is_rehearsing { Map<Place, Change>() } else { @rehearse(repeat, items) }
  checkpoint = @checkpoint(:first_rounds)
  left = changes.map((place, _) => (place, @journal.left_by_round[place]))
  var rounds = @run_rounds(repeat, items, edit changes)

  // A phrase may go on to one more place in each round. That's rare, and so isn't rehearsed.
  while rounds.has_new_phrase {
    @go_back(copy checkpoint)

    // An inner loop has been rehearsed since, and may have replaced these.
    for (place, part) in left { @journal.left_by_round[place] = part }
    rounds = @run_rounds(repeat, items, edit changes)
  }

  @state.is_live = false
  @merge_all([skipped] + take rounds.finished)
}

// The states in which a loop ends, and whether it took a phrase to a place that wasn't known to get
// one.
type Rounds { finished: List<State>, has_new_phrase: Bool }

fn Walker.run_rounds(
  edit self,
  repeat: Loop,
  items: TermId?,
  edit changes: Map<Place, Change>,
) -> Rounds {
  outer = @repetitions
  has_two_rounds = changes.any((_, change) => change.has_text) and @make_room_for(2)

  // Each head has a round of its own, since reading several in the first round misses nothing.
  var heads = Map<Place, TermId>()
  for place, change in changes {
    if change.has_text {
      heads[place] = @carry(place, change, @terms.fresh(), 0, not has_two_rounds)
    } else {
      @blur(place, change)
    }
  }

  starts = changes.filter_map((place, change) => if change.has_text {
    none
  } else {
    (place, @held(place))
  })

  goes_on = @run_any_round(repeat, items)

  // What one round leaves in a place, another may start with.
  for (place, start) in starts { @pass_on_results(@held(place), start) }
  var rounds = Rounds { finished: [@split(goes_on)], has_new_phrase: @note_samples(edit changes) }
  if has_two_rounds {
    round = @terms.fresh()
    ends = heads.map((place, head) => @terms.builds_on(@held(place), head, heads.values()))
    for slot, (place, _) in heads.into_list() {
      _ = @carry(place, changes[place], round, slot, ends[slot])
    }

    for place, change in changes {
      if not change.has_text { @blur(place, change) }
    }

    rounds.finished.push(@split(@run_any_round(repeat, items)))
    if @note_samples(edit changes) { rounds.has_new_phrase = true }
  }

  @repetitions = outer
  rounds
}

// Returns the condition for another round.
fn Walker.run_any_round(edit self, repeat: Loop, items: TermId?) -> TermId {
  if items is some(list) {
    @run_round(repeat, @any_item(list, @frame.loops.last()?.id))
    return @terms.fresh()
  }

  before = @value(repeat.source)
  @state.guard.push(before)
  @run_round(repeat, none)
  after = @value(repeat.source)

  // A loop that seems to wait forever is waiting for something outside it.
  if @terms.original(after) == @terms.original(before) and @terms.plain_constant(after) is none {
    @terms.fresh()
  } else {
    after
  }
}

// What a round may find in a place. The `samples` of that have any phrase which can get there.
type Change { has_text: Bool, samples: List<TermId> }

// A round has ended. Returns whether it brought a phrase to any place.
fn Walker.note_samples(edit self, edit changes: Map<Place, Change>) -> Bool {
  if not @state.is_live { return false }
  var has_new_phrase = false
  for place, edit change in changes {
    held = @held(place)
    if not @terms.wording_in(change.samples).covers(@terms.wording(held).without_error()) {
      change.samples.push(held)
      has_new_phrase = true
    }
  }

  has_new_phrase
}

// Walks the body just to learn which places a round changes for the next.
fn Walker.rehearse(edit self, repeat: Loop, items: TermId?) -> Map<Place, Change> {
  checkpoint = @checkpoint(:rehearsal)
  state = checkpoint.state else panic("a rehearsal puts back the state")
  first_new = @terms.fresh()
  @is_rehearsing = true
  @state.written = Set()

  // Text that reaches a place in one round may go on to another in the next.
  var changes = Map<Place, Change>(), first_late: TermId? = none
  var is_spreading = true
  while is_spreading {
    is_spreading = false
    _ = @run_any_round(repeat, items)
    if not @state.is_live { break }
    for place in @state.written?.keys() else [] {
      if place.object() is some(object) and @terms.is_made_since(object, first_new) { continue }
      (start, held) = (@held_in(state, place), @held(place))
      edit change =
        changes.get_or_insert(place, Change { has_text: @terms.has_text(start), samples: [start] })
      has_new_text = not change.has_text and @terms.has_text(held)
      if has_new_text { change.has_text = true }
      change.samples.push(held)
      @journal.left_by_round[place] = Part { name: "value", term: held, object: @load(place) }

      // Each later round may reach one more object, as `node = node.next` does, without end.
      is_late = (place.object(), first_late) is (some(object), some(first)) and object > first
      is_spreading = is_spreading or (has_new_text and not is_late)
    }

    first_late = first_late else @terms.fresh()
  }

  @spread_errors(repeat, items, changes.keys(), state)
  @is_rehearsing = false
  @go_back(checkpoint)
  changes
}

// An error may go on from one place to another too.
fn Walker.spread_errors(edit self, repeat: Loop, items: TermId?, places: [Place], start: State) {
  var is_spreading = @state.is_live and places.any(place => {
    @terms.contents(@held(place)).is_only_error() and not @terms.has_error(@held_in(start, place))
  })

  while is_spreading {
    checkpoint = @checkpoint(:error_round)
    _ = @run_any_round(repeat, items)
    @go_back(checkpoint)
    is_spreading = false
    if not @state.is_live { return }
    for place in places {
      held = @held(place)
      edit left = @journal.left_by_round[place]
      if @terms.has_error(held) and not @terms.has_error(left.term) {
        (left.term, is_spreading) = (held, true)
      }
    }
  }
}

// Marks the text in a place as having come from an earlier round.
fn Walker.carry(
  edit self,
  place: Place,
  change: Change,
  round: TermId,
  slot: Size,
  is_unbounded: Bool,
) -> TermId {
  value = if @is_unbound(@state, place) { @terms.add(:unbound) } else { @held(place) }
  nesting = if @journal.left_by_round.get(place) is some(left) {
    @terms.contents(left.term).nesting
  } else {
    0
  }

  head = @terms.add(:carried(Carried { value, round, slot, is_unbounded, nesting }))
  if is_unbounded and not @terms.wording(head).has_phrase {
    @terms.add_phrases_of(head, change.samples)
  }

  if place is :contents(object) {
    @note_change(object)
    @state.set(place, head)
  } else {
    (earlier, reference) = (@load(place), @allocate(head))
    if reference != head {
      @note_sides(reference, [Side { condition: @terms.add(:truth(true)), object: earlier }])
    }

    @state.set(place, reference)
  }

  head
}

// A count or a flag may be anything by the time that a round starts.
fn Walker.blur(edit self, place: Place, change: Change) {
  if place is :contents(object) {
    earlier = @current(object)
    @forget(object, [])
    @terms.add_phrases_of(@outline(object), change.samples)
    @terms.note_phrase_keys(@outline(object), [earlier] + change.samples)
    if @journal.left_by_round.get(place)?.term is some(left) {
      @terms.add_errors_of(@outline(object), left)
    }

    return
  }

  blurred = @changed_value(@held(place), @left_in(place))
  @terms.add_phrases_of(blurred, change.samples)
  @note_origin(blurred, :same(@load(place)))
  if copy @journal.left_by_round.get(place) is some(left) {
    @note_origin(blurred, :same(left.reference()))
    @note_origin(blurred, :items(left.term))
    @terms.add_errors_of(blurred, left.term)
  }

  @state.set(place, blurred)
}
