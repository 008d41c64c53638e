// Chooses which levels to print when a painting has more of them than there are cards.
import ./ladder { Ladder }
import ./painting { LevelUse, LevelUses, is_used }
import ./stops { Level, Tolerance, darkest, lightest }

pub const most_cards = 8
pub type CardCount = Int where 1 <= it <= most_cards

// This is more than the squared errors of a whole picture can add up to, so misses count first.
const cost_of_a_miss = 100_000_000

// The lower rungs of a ladder, and the cost of the levels up to the top one.
data Draft { levels: List<Level>, cost: Int }

fn Draft.top(self) -> Level { @levels[@levels.size - 1] }

data Search { wanted: [LevelUse], tolerance: Tolerance }

// The base exposure takes no card. Unpainted cells always get a rung, since the test strip was for
// them.
pub spec fn is_allowed(rungs: [Level], wanted: [LevelUse], cards: Int) -> Bool {
  rungs.size <= cards + 1 and (if is_used(0, wanted) { rungs.has(0) })
}

// Returns the ladder that leaves the fewest cells off target, then has the least squared error, and
// then takes the fewest cards.
pub fn fit(wanted: LevelUses, cards: CardCount, tolerance: Tolerance) -> Ladder {
  claim is_allowed(result.levels, wanted, cards)
  claim if wanted.size <= cards + 1 { result.levels == wanted.map(it => it.level) }

  if wanted.size <= cards + 1 { return Ladder { levels: wanted.map(it => it.level) } }
  search = Search { wanted, tolerance }
  var drafts = search.first_rungs()
  var finished = drafts.filter_map(draft => search.finish(draft))
  for cut in 0..cards {
    invariant every draft in drafts { search.is_sound(draft) and draft.levels.size == cut + 1 }
    invariant every draft in finished { is_allowed(draft.levels, wanted, cut) }

    drafts = search.next_rungs(drafts)
    finished.append(drafts.filter_map(draft => search.finish(draft)))
  }

  best = finished.min_by(draft => draft.cost) else panic("a single rung at 0 is always allowed")
  Ladder { levels: best.levels }
}

// A draft hasn't gone past unpainted cells without giving them a rung.
spec fn Search.is_sound(self, draft: Draft) -> Bool {
  not draft.levels.is_empty()
    and (if is_used(0, @wanted) and draft.top() >= 0 { draft.levels.has(0) })
}

fn Search.first_rungs(self) -> List<Draft> {
  claim every draft in result { @is_sound(draft) and draft.levels.size == 1 }

  var drafts = List<Draft>()
  for level in lightest..=darkest {
    cost = @cost_between(none, level) else continue
    drafts.push(Draft { levels: [level], cost })
  }

  drafts
}

// For each level, the cheapest way to put it on top of one of the drafts.
fn Search.next_rungs(self, drafts: [Draft]) -> List<Draft> {
  proved require every draft in drafts { @is_sound(draft) }
  claim every draft in result {
    @is_sound(draft) and any shorter in drafts { draft.levels.size == shorter.levels.size + 1 }
  }

  var longer = List<Draft>()
  for level in lightest..=darkest {
    choices = drafts.filter_map(draft => @extend(draft, level))
    if choices.min_by(draft => draft.cost) is some(best) { longer.push(best) }
  }

  longer
}

fn Search.extend(self, draft: Draft, level: Level) -> Draft? {
  if level <= draft.top() { return none }
  added = try @cost_between(draft.top(), level)
  Draft { levels: draft.levels + [level], cost: draft.cost + added }
}

fn Search.finish(self, draft: Draft) -> Draft? {
  added = try @cost_between(draft.top(), none)
  Draft { levels: draft.levels, cost: draft.cost + added }
}

// The cost of the levels between two rungs, where none stands for an end of the ladder. Returns
// none if unpainted cells are among them.
fn Search.cost_between(self, below: Level?, above: Level?) -> Int? {
  claim (result is none) == (is_used(0, @wanted) and (below else -1) < 0 < (above else 1))

  out_of_reach = 2 * (darkest - lightest)
  (low, high) = (below else -out_of_reach, above else out_of_reach)
  var cost = 0
  for it in @wanted {
    if it.level <= low or it.level >= high { continue }
    if it.level == 0 { return none }
    gap = min(it.level - low, high - it.level)

    // A gap of exactly the tolerance counts as a miss, since rounding to ticks may tip it over.
    cost += it.cells * (gap * gap + (if gap >= @tolerance { cost_of_a_miss } else { 0 }))
  }

  cost
}
