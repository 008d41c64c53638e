// Why `fit` finds the best ladder. A ladder's cost is a sum over the spans between its rungs, so
// of the drafts with the same size and top rung, only the cheapest can begin the best ladder.
part of fitting

const most_span_cost = 2 * cost_of_a_risk * most_cells
const only_the_base = Ladder { levels: [0] }

// It has no more cells than a picture can, which is what makes `cost_of_a_risk` large enough.
spec fn Search.is_real(self) -> Bool { @wanted.sum(use => use.cells) <= most_cells }

spec fn is_rising(rungs: [Level]) -> Bool {
  every i in 1..rungs.size { rungs[i - 1] < rungs[i] }
}

spec fn top_of(rungs: [Level]) -> Int {
  if rungs.is_empty() { -out_of_reach } else { rungs[rungs.size - 1] }
}

spec fn Search.price(self, use: LevelUse, printed: Int) -> Int {
  distance = (printed - use.level).abs()
  for_limit = if distance >= @tolerance { cost_at_limit } else { 0 }
  for_risk = if is_at_risk(printed, use.level, @tolerance) { cost_of_a_risk } else { 0 }
  use.cells * (distance * distance + for_limit + for_risk)
}

// As on a ladder, a tie goes to the lighter rung.
spec fn nearer_of(low: Int, high: Int, level: Level) -> Int {
  if level - low <= high - level { low } else { high }
}

spec fn Search.span_price(self, use: LevelUse, low: Int, high: Int) -> Int {
  if low < use.level < high { @price(use, nearer_of(low, high, use.level)) } else { 0 }
}

spec fn Search.span_cost(self, low: Int, high: Int) -> Int {
  opaque
  @wanted.sum(use => @span_price(use, low, high))
}

spec fn Search.skips_base(self, low: Int, high: Int) -> Bool {
  is_used(0, @wanted) and low < 0 < high
}

// The cost of the levels up to the top rung.
spec fn Search.lower_cost(self, rungs: [Level]) -> Int {
  if rungs.is_empty() { return 0 }
  below = rungs[..rungs.size - 1]
  @lower_cost(below) + @span_cost(top_of(below), top_of(rungs))
}

spec fn Search.whole_cost(self, rungs: [Level]) -> Int {
  @lower_cost(rungs) + @span_cost(top_of(rungs), out_of_reach)
}

spec fn Search.keeps_base(self, rungs: [Level]) -> Bool {
  if is_used(0, @wanted) { rungs.has(0) }
}

// Its rungs rise, it hasn't passed over unpainted cells, and its cost is right.
spec fn Search.is_sound(self, draft: Draft) -> Bool {
  not draft.levels.is_empty()
    and is_rising(draft.levels)
    and (top_of(draft.levels) < 0 or @keeps_base(draft.levels))
    and draft.cost == @lower_cost(draft.levels)
    and 0 <= draft.cost <= draft.levels.size * most_span_cost
}

spec fn Search.grows_from(self, draft: Draft, drafts: [Draft]) -> Bool {
  @is_sound(draft) and any shorter in drafts { draft.levels.size == shorter.levels.size + 1 }
}

// A finished draft, whose cost includes the levels above its top rung.
spec fn Search.is_whole(self, draft: Draft) -> Bool {
  not draft.levels.is_empty()
    and is_rising(draft.levels)
    and @keeps_base(draft.levels)
    and draft.cost == @whole_cost(draft.levels)
}

spec fn Search.is_as_cheap(self, a: [Level], b: [Level]) -> Bool {
  @whole_cost(a) < @whole_cost(b) or (@whole_cost(a) == @whole_cost(b) and a.size <= b.size)
}

// Some draft gets to this top rung for no more than this cost.
spec fn reaches(drafts: [Draft], top: Int, cost: Int) -> Bool {
  any draft in drafts { top_of(draft.levels) == top and draft.cost <= cost }
}

spec fn Search.can_start(self, drafts: [Draft], level: Int) -> Bool {
  @skips_base(-out_of_reach, level) or reaches(drafts, level, @span_cost(-out_of_reach, level))
}

spec fn Search.can_follow(self, longer: [Draft], draft: Draft, level: Int) -> Bool {
  top = top_of(draft.levels)
  level <= top
    or @skips_base(top, level)
    or reaches(longer, level, draft.cost + @span_cost(top, level))
}

spec fn Search.can_end(self, finished: [Draft], draft: Draft) -> Bool {
  top = top_of(draft.levels)
  @skips_base(top, out_of_reach) or any whole in finished {
    whole.cost == draft.cost + @span_cost(top, out_of_reach)
      and whole.levels.size == draft.levels.size
  }
}

// Some draft does as well as the first `size` of these rungs.
spec fn Search.keeps_up(self, drafts: [Draft], rungs: [Level], size: Int) -> Bool {
  if @keeps_base(rungs) and 1 <= size <= rungs.size {
    reaches(drafts, rungs[size - 1], @lower_cost(rungs[..size]))
  }
}

// Some finished draft does as well as all of them.
spec fn Search.has_rival(self, finished: [Draft], rungs: [Level]) -> Bool {
  if @keeps_base(rungs) {
    any whole in finished {
      whole.cost <= @whole_cost(rungs) and whole.levels.size == rungs.size
    }
  }
}

proof fn stays_level(search: Search, drafts: [Draft], longer: [Draft], other: Ladder, size: Int) {
  require size >= 1 and search.keeps_up(drafts, other.levels, size)
  require every level: Level {
    every draft in drafts { search.can_follow(longer, draft, level) }
  }

  claim search.keeps_up(longer, other.levels, size + 1)
}

proof fn finds_rival(search: Search, drafts: [Draft], finished: [Draft], other: Ladder) {
  require search.keeps_up(drafts, other.levels, other.levels.size)
  require every draft in drafts {
    search.can_end(finished, draft) and draft.levels.size == other.levels.size
  }

  claim search.has_rival(finished, other.levels)
}

// The nearest of some rungs, and the lighter of two that are as near.
spec fn nearest_of(rungs: [Level], level: Level) -> Int {
  claim if rungs.is_empty() {
    result == -out_of_reach
  } else {
    any rung in rungs { rung == result }
  }

  claim every rung in rungs { (result - level).abs() <= (rung - level).abs() }
  claim every rung in rungs {
    if rung < result { (result - level).abs() < (rung - level).abs() }
  }

  if rungs.is_empty() { return -out_of_reach }
  (earlier, last) = (nearest_of(rungs[..rungs.size - 1], level), top_of(rungs))
  nearer_of(min(earlier, last), max(earlier, last), level)
}

spec fn Search.lower_price(self, use: LevelUse, rungs: [Level]) -> Int {
  if use.level <= top_of(rungs) { @price(use, nearest_of(rungs, use.level)) } else { 0 }
}

proof fn sums_add(
  uses: [LevelUse],
  f: fn(LevelUse) -> Int,
  g: fn(LevelUse) -> Int,
  both: fn(LevelUse) -> Int,
) {
  require every use in uses { both(use) == f(use) + g(use) }
  claim uses.sum(both) == uses.sum(f) + uses.sum(g)
}

proof fn top_is_nearest(rungs: [Level], level: Level) {
  require is_rising(rungs) and top_of(rungs) <= level
  claim nearest_of(rungs, level) == top_of(rungs)
}

proof fn rung_adds_a_span(search: Search, use: LevelUse, rungs: [Level]) {
  require is_rising(rungs) and not rungs.is_empty()

  spec below = rungs[..rungs.size - 1]
  claim search.lower_price(use, rungs)
    == search.lower_price(use, below) + search.span_price(use, top_of(below), top_of(rungs))

  if top_of(below) <= use.level { top_is_nearest(below, use.level) }
}

// Adding up the spans charges each level for being printed at the nearest rung.
proof fn spans_add_up(search: Search, rungs: [Level]) {
  require is_rising(rungs)
  claim search.lower_cost(rungs) == search.wanted.sum(use => search.lower_price(use, rungs))

  if not rungs.is_empty() {
    below = rungs[..rungs.size - 1]
    spans_add_up(search, below)
    prove every use in search.wanted {
      search.lower_price(use, rungs)
        == search.lower_price(use, below) + search.span_price(use, top_of(below), top_of(rungs))
    } by {
      rung_adds_a_span(search, use, rungs)
    }
  }
}

proof fn prices_add_up(search: Search, uses: [LevelUse], ladder: Ladder) {
  claim uses.sum(use => search.price(use, ladder.nearest(use.level)))
    == cost_of_a_risk * cells_at_risk(ladder, uses, search.tolerance)
      + cost_at_limit * cells_at_limit(ladder, uses, search.tolerance)
      + squared_error(ladder, uses)
  claim 0 <= cells_at_limit(ladder, uses, search.tolerance) <= uses.sum(use => use.cells)
  claim 0
    <= squared_error(ladder, uses)
    <= (darkest - lightest) * (darkest - lightest) * uses.sum(use => use.cells)

  if not uses.is_empty() { prices_add_up(search, uses[..uses.size - 1], ladder) }
}

// The cost holds both counts of cells and the squared error, and none carries into the next.
proof fn cost_ranks(search: Search, ladder: Ladder) {
  require search.is_real()
  claim search.whole_cost(ladder.levels)
    == cost_of_a_risk * cells_at_risk(ladder, search.wanted, search.tolerance)
      + cost_at_limit * cells_at_limit(ladder, search.wanted, search.tolerance)
      + squared_error(ladder, search.wanted)
  claim 0 <= cells_at_limit(ladder, search.wanted, search.tolerance) <= most_cells
  claim 0 <= squared_error(ladder, search.wanted) < cost_at_limit

  spans_add_up(search, ladder.levels)

  sums_add(
    search.wanted,
    use => search.lower_price(use, ladder.levels),
    use => search.span_price(use, top_of(ladder.levels), out_of_reach),
    use => search.price(use, ladder.nearest(use.level)),
  )
  prices_add_up(search, search.wanted, ladder)
}

proof fn cheaper_is_better(search: Search, a: Ladder, b: Ladder) {
  require search.is_real()
  claim is_better(a, b, search.wanted, search.tolerance)
    == not search.is_as_cheap(b.levels, a.levels)

  cost_ranks(search, a)
  cost_ranks(search, b)
}

proof fn no_error_is_exact(ladder: Ladder, uses: [LevelUse], tolerance: Tolerance) {
  claim squared_error(ladder, uses) >= 0 and cells_at_risk(ladder, uses, tolerance) >= 0
  claim cells_at_limit(ladder, uses, tolerance) >= cells_at_risk(ladder, uses, tolerance)
  claim (squared_error(ladder, uses) == 0) == every use in uses { ladder.levels.has(use.level) }
  claim if squared_error(ladder, uses) == 0 { cells_at_limit(ladder, uses, tolerance) == 0 }

  if not uses.is_empty() { no_error_is_exact(ladder, uses[..uses.size - 1], tolerance) }
}

proof fn room_costs_nothing(ladder: Ladder, uses: [LevelUse], tolerance: Tolerance) {
  claim 0 <= cells_at_risk(ladder, uses, tolerance) <= cells_at_limit(ladder, uses, tolerance)
  claim has_room(ladder, uses, tolerance) == (cells_at_limit(ladder, uses, tolerance) == 0)

  if not uses.is_empty() { room_costs_nothing(ladder, uses[..uses.size - 1], tolerance) }
}

// A ladder with no error has every painted level, so it's no shorter than the list of them.
proof fn nothing_beats_the_painting(
  other: Ladder,
  exact: Ladder,
  wanted: [LevelUse],
  tolerance: Tolerance,
) {
  require exact.levels == wanted.map(it => it.level)
  claim not is_better(other, exact, wanted, tolerance)

  no_error_is_exact(exact, wanted, tolerance)
  no_error_is_exact(other, wanted, tolerance)
  if squared_error(other, wanted) == 0 { pigeonhole(exact.levels, level => level, other.levels) }
}

proof fn spare_rung_can_go(
  ladder: Ladder,
  rung: Size,
  wanted: LevelUses,
  cards: CardCount,
  tolerance: Tolerance,
) {
  require rung < ladder.levels.size and is_allowed(ladder.levels, wanted, cards)
  require every it in wanted { ladder.rung_for(it.level) != rung }
  claim any other: Ladder {
    is_allowed(other.levels, wanted, cards) and is_better(other, ladder, wanted, tolerance)
  }

  shorter = Ladder { levels: ladder.levels.without(rung) }
  prove every it in wanted { shorter.levels.has(ladder.nearest(it.level)) }
  prove every it in wanted { shorter.nearest(it.level) == ladder.nearest(it.level) }
  prove is_allowed(shorter.levels, wanted, cards)
}
