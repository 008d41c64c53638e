// Chooses which levels to print when a painting has more of them than there are cards.
import ./ladder { Ladder }
import ./painting { LevelUse }
import ./stops { Level, Tolerance, darkest, lightest }

pub const most_cards = 8
pub type CardCount = Int where 1 <= it <= most_cards

// This is more than the squared errors of a whole picture can add up to, so misses count first.
const cost_of_a_miss = 100_000_000

// The lower rungs of a ladder, and the cost of the levels up to the top one.
data Draft { levels: List<Level>, cost: Int }

fn Draft.top(self) -> Level { @levels[@levels.size - 1] }

data Search { wanted: [LevelUse], tolerance: Tolerance }

// Returns the ladder that leaves the fewest cells off target, then has the least squared error, and
// then takes the fewest cards. Unpainted cells always get a rung, since the test strip was for
// them.
pub fn fit(wanted: [LevelUse], cards: CardCount, tolerance: Tolerance) -> Ladder {
  require not wanted.is_empty()

  if wanted.size <= cards + 1 { return Ladder { levels: wanted.map(it => it.level) } }
  search = Search { wanted, tolerance }
  var drafts = search.first_rungs()
  var finished = drafts.filter_map(draft => search.finish(draft))
  for _ in 0..cards {
    drafts = search.next_rungs(drafts)
    finished.append(drafts.filter_map(draft => search.finish(draft)))
  }

  best = finished.min_by(draft => draft.cost) else panic("a single rung at 0 is always allowed")
  Ladder { levels: best.levels }
}

fn Search.first_rungs(self) -> List<Draft> {
  var drafts = List<Draft>()
  for level in lightest..=darkest {
    cost = @cost_between(none, level) else continue
    drafts.push(Draft { levels: [level], cost })
  }

  drafts
}

// For each level, the cheapest way to put it on top of one of the drafts.
fn Search.next_rungs(self, drafts: [Draft]) -> List<Draft> {
  var longer = List<Draft>()
  for level in lightest..=darkest {
    choices = drafts.filter_map(draft => @extend(draft, level))
    if choices.min_by(draft => draft.cost) is some(best) { longer.push(best) }
  }

  longer
}

fn Search.extend(self, draft: Draft, level: Level) -> Draft? {
  if level <= draft.top() { return none }
  added = try @cost_between(draft.top(), level)
  Draft { levels: draft.levels + [level], cost: draft.cost + added }
}

fn Search.finish(self, draft: Draft) -> Draft? {
  added = try @cost_between(draft.top(), none)
  Draft { levels: draft.levels, cost: draft.cost + added }
}

// The cost of the levels between two rungs, where none stands for an end of the ladder. Returns
// none if unpainted cells are among them.
fn Search.cost_between(self, below: Level?, above: Level?) -> Int? {
  out_of_reach = 2 * (darkest - lightest)
  (low, high) = (below else -out_of_reach, above else out_of_reach)
  var cost = 0
  for it in @wanted {
    if it.level <= low or it.level >= high { continue }
    if it.level == 0 { return none }
    gap = min(it.level - low, high - it.level)

    // A gap of exactly the tolerance counts as a miss, since rounding to ticks may tip it over.
    cost += it.cells * (gap * gap + (if gap >= @tolerance { cost_of_a_miss } else { 0 }))
  }

  cost
}
