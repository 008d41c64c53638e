// Chooses which levels to print when a painting has more of them than there are cards.
import ./ladder { Ladder }
import ./painting { LevelUse, LevelUses, Painting, is_used, most_cells }
import ./plan { Plan, keeps_ratios }
import ./stops { Level, Tolerance, darkest, lightest, one_stop }
import ./timer { Timer, fine_timer_decides_only_ties }

part proofs/fitting

pub const most_cards = 8
pub type CardCount = Int where 1 <= it <= most_cards

// The base exposure takes no card. Unpainted cells always get a rung, since the test strip was for
// them.
pub spec fn is_allowed(rungs: [Level], wanted: [LevelUse], cards: Int) -> Bool {
  rungs.size <= cards + 1 and (if is_used(0, wanted) { rungs.has(0) })
}

pub spec fn gap(ladder: Ladder, level: Level) -> Int { (ladder.nearest(level) - level).abs() }

// Every level is nearer to its rung than the tolerance, so a long enough base time leaves no miss.
pub spec fn has_room(ladder: Ladder, wanted: [LevelUse], tolerance: Tolerance) -> Bool {
  every it in wanted { gap(ladder, it.level) < tolerance }
}

// Rounding to ticks may tip a gap of exactly the tolerance over, unless the printed time is the
// base time or a doubling of it.
pub spec fn is_at_risk(printed: Int, level: Level, tolerance: Tolerance) -> Bool {
  distance = (printed - level).abs()
  distance > tolerance or (distance == tolerance and not (printed >= 0 and printed % one_stop == 0))
}

pub spec fn cells_at_risk(ladder: Ladder, wanted: [LevelUse], tolerance: Tolerance) -> Int {
  wanted.sum(it => if is_at_risk(ladder.nearest(it.level), it.level, tolerance) {
    it.cells
  } else {
    0
  })
}

// These have no room to spare, and even a doubling is rounded if the base time falls between ticks.
pub spec fn cells_at_limit(ladder: Ladder, wanted: [LevelUse], tolerance: Tolerance) -> Int {
  wanted.sum(it => if gap(ladder, it.level) >= tolerance { it.cells } else { 0 })
}

pub spec fn squared_error(ladder: Ladder, wanted: [LevelUse]) -> Int {
  wanted.sum(it => it.cells * (gap(ladder, it.level) * gap(ladder, it.level)))
}

// Fewer cells at risk come first, then fewer at the limit, a smaller error, and fewer cards.
pub spec fn is_better(a: Ladder, b: Ladder, wanted: [LevelUse], tolerance: Tolerance) -> Bool {
  (a_risk, b_risk) = (cells_at_risk(a, wanted, tolerance), cells_at_risk(b, wanted, tolerance))
  (a_limit, b_limit) = (cells_at_limit(a, wanted, tolerance), cells_at_limit(b, wanted, tolerance))
  (a_error, b_error) = (squared_error(a, wanted), squared_error(b, wanted))
  if a_risk != b_risk { return a_risk < b_risk }
  if a_limit != b_limit { return a_limit < b_limit }
  if a_error != b_error { return a_error < b_error }
  a.levels.size < b.levels.size
}

// Returns the best ladder that's allowed. It isn't given the timer, so that a new base time never
// means cutting new cards.
pub fn fit(wanted: LevelUses, cards: CardCount, tolerance: Tolerance) -> Ladder {
  claim never panics
  claim is_allowed(result.levels, wanted, cards)
  claim if wanted.size <= cards + 1 { result.levels == wanted.map(it => it.level) }
  claim every other: Ladder {
    if is_allowed(other.levels, wanted, cards) { not is_better(other, result, wanted, tolerance) }
  }

  if wanted.size <= cards + 1 {
    ladder = Ladder { levels: wanted.map(it => it.level) }
    prove every other: Ladder { not is_better(other, ladder, wanted, tolerance) } by {
      nothing_beats_the_painting(other, ladder, wanted, tolerance)
    }

    return ladder
  }

  search = Search { wanted, tolerance }
  ladder = search.cheapest(cards)
  prove every other: Ladder {
    if is_allowed(other.levels, wanted, cards) { not is_better(other, ladder, wanted, tolerance) }
  } by {
    cheaper_is_better(search, other, ladder)
  }

  ladder
}

// From the painting to the plan: at any base time, an unpainted cell gets that time, and with
// enough cards every cell gets the ratio that it was painted with, to the nearest tick.
pub proof fn prints_as_painted(
  painting: Painting,
  cards: CardCount,
  tolerance: Tolerance,
  timer: Timer,
  cell: Size,
) {
  require cell < painting.levels.size

  spec level = painting.levels[cell]
  spec wanted = painting.level_uses()
  spec ladder = fit(wanted, cards, tolerance)
  spec plan = Plan(painting.levels, ladder, timer)
  claim plan.steps.size <= cards + 1
  claim if level == 0 or wanted.size <= cards + 1 {
    timer.is_rounding_of(plan.exposures[cell], level)
  }

  keeps_ratios(painting.levels, ladder, timer, cell)
}

// If the base time is ample and a whole number of ticks, only a cell that's at risk can miss.
pub proof fn only_risks_miss(timer: Timer, printed: Level, level: Level, tolerance: Tolerance) {
  require timer.is_fine() and timer.base % timer.tick.tenths == 0
  claim is_at_risk(printed, level, tolerance)
    or timer.hits(timer.ticks_for(printed), level, tolerance)

  fine_timer_decides_only_ties(timer, printed, level, tolerance)
}

// If any ladder that's allowed has room to spare, so has the one that's chosen.
pub proof fn finds_room(wanted: LevelUses, cards: CardCount, tolerance: Tolerance, other: Ladder) {
  spec ladder = fit(wanted, cards, tolerance)
  claim if is_allowed(other.levels, wanted, cards) and has_room(other, wanted, tolerance) {
    has_room(ladder, wanted, tolerance)
  }

  room_costs_nothing(other, wanted, tolerance)
  room_costs_nothing(ladder, wanted, tolerance)
}

// Some painted level stops at each rung, so no card is blank or the same as the one before it.
pub proof fn wastes_no_card(wanted: LevelUses, cards: CardCount, tolerance: Tolerance, rung: Size) {
  spec ladder = fit(wanted, cards, tolerance)
  claim if rung < ladder.levels.size {
    any it in wanted { ladder.rung_for(it.level) == rung }
  }

  if rung < ladder.levels.size and every it in wanted { ladder.rung_for(it.level) != rung } {
    spare_rung_can_go(ladder, rung, wanted, cards, tolerance)
  }
}

// Each of these is more than the lesser costs of a whole picture can add up to.
const cost_at_limit = 100_000_000
const cost_of_a_risk = cost_at_limit * (most_cells + 1)

// Where the ends of a ladder are taken to have a rung, which is too far off to be any level's
// nearest.
const out_of_reach = 2 * (darkest - lightest)

// The lower rungs of a ladder, and the cost of the levels up to the top one.
data Draft { levels: List<Level>, cost: Int }

fn Draft.top(self) -> Level { @levels[@levels.size - 1] }

data Search { wanted: [LevelUse], tolerance: Tolerance }

// Builds ladders a rung at a time, and keeps only the cheapest draft for each top rung.
fn Search.cheapest(self, cards: CardCount) -> Ladder {
  proved require @is_real()
  claim never panics
  claim is_allowed(result.levels, @wanted, cards)
  claim every other: Ladder {
    if is_allowed(other.levels, @wanted, cards) { @is_as_cheap(result.levels, other.levels) }
  }

  var drafts = @first_rungs()
  var finished = @finish(drafts)
  prove every other: Ladder { @keeps_up(drafts, other.levels, 1) }

  prove every other: Ladder {
    if other.levels.size == 1 { @has_rival(finished, other.levels) }
  } by {
    finds_rival(self, drafts, finished, other)
  }

  for cut in 0..cards {
    invariant every draft in drafts { @is_sound(draft) and draft.levels.size == cut + 1 }
    invariant every draft in finished { @is_whole(draft) and draft.levels.size <= cut + 1 }

    // Any other ladder's lower rungs are matched by a draft, and a short one by a finished draft.
    invariant every other: Ladder { @keeps_up(drafts, other.levels, cut + 1) }
    invariant every other: Ladder {
      if other.levels.size <= cut + 1 { @has_rival(finished, other.levels) }
    }

    spec shorter = drafts
    drafts = @next_rungs(drafts)
    prove every other: Ladder { @keeps_up(drafts, other.levels, cut + 2) } by {
      stays_level(self, shorter, drafts, other, cut + 1)
    }

    finished.append(@finish(drafts))
  }

  // There's always a finished draft, since one does as well as the ladder with no cards.
  prove @has_rival(finished, only_the_base.levels)
  best = finished.min_by(draft => (draft.cost, draft.levels.size))
    else panic("a single rung at 0 is always allowed")
  Ladder { levels: best.levels }
}

fn Search.first_rungs(self) -> List<Draft> {
  proved require @is_real()
  claim never panics
  claim every draft in result { @is_sound(draft) and draft.levels.size == 1 }
  claim every level: Level { @can_start(result, level) }

  var drafts = List<Draft>()
  for level in lightest..=darkest {
    cost = @cost_between(-out_of_reach, level) else continue
    drafts.push(Draft { levels: [level], cost })
  }

  drafts
}

// For each level, the cheapest way to put it on top of one of the drafts.
fn Search.next_rungs(self, drafts: [Draft]) -> List<Draft> {
  proved require @is_real()
    and every draft in drafts { @is_sound(draft) and draft.levels.size <= most_cards }
  claim never panics
  claim every draft in result { @grows_from(draft, drafts) }
  claim every level: Level {
    every draft in drafts { @can_follow(result, draft, level) }
  }

  var longer = List<Draft>()
  for level in lightest..=darkest {
    if @cheapest_to(level, drafts) is some(best) { longer.push(best) }
  }

  longer
}

fn Search.cheapest_to(self, level: Level, drafts: [Draft]) -> Draft? {
  proved require @is_real()
    and every draft in drafts { @is_sound(draft) and draft.levels.size <= most_cards }
  claim never panics
  claim if result is some(best) { best.top() == level and @grows_from(best, drafts) }
  claim every draft in drafts {
    level <= draft.top()
      or @skips_base(draft.top(), level)
      or (result is some(best) and best.cost <= draft.cost + @span_cost(draft.top(), level))
  }

  var best: Draft? = none
  for draft in drafts {
    longer = @extend(draft, level) else continue
    if best is some(found) and found.cost <= longer.cost { continue }
    best = longer
  }

  best
}

fn Search.extend(self, draft: Draft, level: Level) -> Draft? {
  proved require @is_real() and @is_sound(draft) and draft.levels.size <= most_cards
  claim never panics
  claim (result is none) == (level <= draft.top() or @skips_base(draft.top(), level))
  claim if result is some(longer) {
    @is_sound(longer)
      and longer.levels.size == draft.levels.size + 1
      and longer.top() == level
      and longer.cost == draft.cost + @span_cost(draft.top(), level)
  }

  if level <= draft.top() { return none }
  added = try @cost_between(draft.top(), level)
  Draft { levels: draft.levels + [level], cost: draft.cost + added }
}

// Adds the cost of the levels above each draft's top rung.
fn Search.finish(self, drafts: [Draft]) -> List<Draft> {
  proved require @is_real()
    and every draft in drafts { @is_sound(draft) and draft.levels.size <= most_cards + 1 }
  claim never panics
  claim every whole in result {
    @is_whole(whole) and any draft in drafts { whole.levels.size == draft.levels.size }
  }

  claim every draft in drafts { @can_end(result, draft) }

  var finished = List<Draft>()
  for draft in drafts {
    added = @cost_between(draft.top(), out_of_reach) else continue
    finished.push(Draft { levels: draft.levels, cost: draft.cost + added })
  }

  finished
}

// The cost of the levels between two rungs. Returns none if unpainted cells are among them.
fn Search.cost_between(self, low: Int, high: Int) -> Int? {
  proved require @is_real() and -out_of_reach <= low <= high <= out_of_reach
  claim never panics
  claim (result is none) == @skips_base(low, high)
  claim if result is some(cost) {
    cost == @span_cost(low, high) and 0 <= cost <= most_span_cost
  }

  var cost = 0
  for at, it in @wanted {
    invariant 0 <= cost <= 2 * cost_of_a_risk * @wanted[..at].sum(use => use.cells)

    if it.level <= low or it.level >= high { continue }
    if it.level == 0 { return none }
    nearer = if it.level - low <= high - it.level { low } else { high }
    cost += it.cells * @cell_cost(it.level, nearer)
  }

  cost
}

fn Search.cell_cost(self, level: Level, printed: Int) -> Int {
  distance = (printed - level).abs()
  error = distance * distance
  if distance < @tolerance { return error }
  is_safe = distance == @tolerance and printed >= 0 and printed % one_stop == 0
  error + cost_at_limit + (if is_safe { 0 } else { cost_of_a_risk })
}
