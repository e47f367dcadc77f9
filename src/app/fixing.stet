// Looking for fixes, choosing among them and taking one.
part of app

// The fixes that are on offer, and the one that's previewed.
pub data Offer { fixes: List<Fix>, selected: Size = 0, was_stopped: Bool }
  where selected < fixes.size

pub type Fixing = looking(Search) | choosing(Offer)

spec fn Fixing.is_for(self, survey: Frozen<Survey>) -> Bool {
  match self {
    :looking(search) => identical(search.survey, survey)
    :choosing(offer) => every fix in offer.fixes { identical(fix.before, survey) }
  }
}

pub fn App.look_for_fixes(edit self) {
  claim @has_same_work(old self)

  @is_pen_down = false
  if Team.all.any(team => @survey.arena.starts(team).is_empty()) {
    @notice = "Place a start for each team first."
  } else if @survey.imbalance() == 0 {
    @notice = "Already even for everyone."
  } else {
    @fixing = :looking(Search.new(@survey, @character_index, @cursor))
  }
}

// Searches for a moment longer.
pub fn App.keep_looking(edit self) {
  claim @has_same_work(old self)

  some(:looking(search)) = edit @fixing else return
  search.advance()
  if search.is_done() { @stop_looking() }
}

// Offers the best fixes that have been found.
pub fn App.stop_looking(edit self) {
  claim @has_same_work(old self)

  some(:looking(search)) = @fixing else return
  (fixes, was_stopped) = (search.fixes(), not search.is_done())
  if fixes.is_empty() {
    @fixing = none
    @notice = if was_stopped {
      "Stopped before a fix was found."
    } else {
      "No single change helps."
    }
  } else {
    @fixing = :choosing(Offer { fixes, was_stopped })
  }
}

// Selects the fix that's this many rows further down, stopping at the ends.
pub fn App.select_fix(edit self, rows: Int) {
  claim @has_same_work(old self)

  some(:choosing(offer)) = @fixing else return
  selected = (offer.selected + rows).clamp(0, offer.fixes.size - 1)
  @fixing = :choosing(Offer { ..offer, selected })
}

pub fn App.decline_fixes(edit self) {
  claim @has_same_work(old self)

  @fixing = none
}

pub fn App.previewed_fix(self) -> read Fix? {
  some(:choosing(offer)) = @fixing else return none
  offer.fixes[offer.selected]
}

// Makes the previewed fix's change, and leaves the cursor on it.
pub fn App.take_fix(edit self) {
  claim never panics
  claim @brush == old @brush
  claim if (old self).previewed_fix() is some(fix) {
    fix.tweak.change().leads((old @survey).arena, @survey.arena)
      and @survey.imbalance() == fix.after.imbalance()
      and @survey.imbalance() < (old @survey).imbalance()
      and cuts_nobody_off(fix.tweak, (old @survey).value, @survey.value)
      and @cursor == fix.tweak.new_cell()
      and @history.position == (old @history).position + 1
  } else {
    @has_same_work(old self)
  }

  fix = copy (@previewed_fix() else return)
  @apply_edit(fix.tweak.change(), fix.after)
  @cursor = fix.tweak.new_cell()
}
