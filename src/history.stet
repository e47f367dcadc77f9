// The steps that undo and redo go through, and how far along them the editor is.
import ./arena { Arena }
import ./change { Change, leads_to_one_map }

// A load keeps both maps whole, since they may have nothing in common, but not their times.
type Step = change(undo: Change, redo: Change) | load(before: Frozen<Arena>, after: Frozen<Arena>)

spec fn Step.joins(self, earlier: Arena, later: Arena) -> Bool {
  opaque

  match self {
    :change(undo, redo) => redo.leads(earlier, later) and undo.leads(later, earlier)
    :load(before, after) => before.value == earlier and after.value == later
  }
}

// It doesn't keep the map that's on the screen, so its methods are given that as `current`.
pub type History {
  steps: List<Frozen<Step>> = [],
  // How many of the steps have been taken. Undo goes back through those, and redo has the rest.
  pub readonly position: Size = 0,
  // The map at each position. These are only for the claims, and take no memory.
  pub readonly timeline: ProofOnly<List<Arena>>,
}
  claim @timeline.size == @steps.size + 1, @position <= @steps.size
  // Each step leads both ways between two maps of the timeline.
  claim every i, step in @steps { step.joins(@timeline[i], @timeline[i + 1]) }

pub fn History.new(opened: Arena) -> History {
  claim identical(result.timeline, [opened]), result.position == 0

  History { timeline: proof_only([opened]) }
}

// The furthest that redo can go.
pub fn History.last_position(self) -> Size {
  claim result == @timeline.size - 1

  @steps.size
}

// Whether the step from this position to the next is a load, and not an edit.
pub fn History.is_load(self, position: Size) -> Bool {
  require position < @steps.size

  // The claims of undo and redo use this too, so a slip in it mustn't go unnoticed.
  claim result == (@steps[position].value is not :change(_, _))

  @steps[position].value is :load(_, _)
}

// One step that leads to this map has replaced all that redo had, and is still to be taken.
pub spec fn History.has_added(self, later: Arena, earlier: History) -> Bool {
  @position == earlier.position and identical(@timeline, earlier.timeline[..=@position] + [later])
}

pub fn History.add_edit(edit self, take change: Change, current: Arena, edited: Arena) {
  proved require current == @timeline[@position], change.leads(current, edited)
  claim @has_added(edited, old self)

  step = Step.change(change.inverse(current), change)
  @add(step, edited)
}

pub fn History.add_load(edit self, current: Arena, loaded: Arena) {
  proved require current == @timeline[@position]
  claim @has_added(loaded, old self)

  @add(:load(Frozen.of(current), Frozen.of(loaded)), loaded)
}

fn History.add(edit self, take step: Step, later: Arena) {
  proved require step.joins(@timeline[@position], later)
  claim @has_added(later, old self)

  @timeline = proof_only(@timeline[..=@position] + [later])
  @steps.truncate(@position)
  @steps.push(Frozen.of(step))
}

// It's at this position, and has the same steps as before.
pub spec fn History.has_gone_to(self, position: Size, earlier: History) -> Bool {
  @position == position
    and identical(@steps, earlier.steps)
    and identical(@timeline, earlier.timeline)
}

pub fn History.go_to(edit self, position: Size) {
  proved require position <= @steps.size
  claim @has_gone_to(position, old self)

  @position = position
}

// The map that undo leads to.
pub fn History.previous_map(self, current: Arena) -> Arena {
  proved require @position > 0, current == @timeline[@position]
  claim never panics
  claim result == @timeline[@position - 1]
  claim @is_load(@position - 1) or result.is_shaped_like(current)

  match @steps[@position - 1].value {
    :change(undo, _) => @replay(undo, current, @position - 1)
    :load(before, _) => before.value
  }
}

// The map that redo leads to.
pub fn History.next_map(self, current: Arena) -> Arena {
  proved require @position < @steps.size, current == @timeline[@position]
  claim never panics
  claim result == @timeline[@position + 1]
  claim @is_load(@position) or result.is_shaped_like(current)

  match @steps[@position].value {
    :change(_, redo) => @replay(redo, current, @position + 1)
    :load(_, after) => after.value
  }
}

// Makes the map at a position that's one change away.
fn History.replay(self, change: Change, current: Arena, position: Size) -> Arena {
  proved require position <= @steps.size, change.leads(current, @timeline[position])
  claim never panics
  claim result == @timeline[position], result.is_shaped_like(current)

  edited = change.applied_to(current) catch _ { panic("undo and redo are never refused") }
  proof leads_to_one_map(change, current, edited, @timeline[position])
  edited
}
