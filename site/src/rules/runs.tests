// The ticks of each run, in order.
fn each_run(ticks: Size, tick: Tick, limit: Limit) -> List<Int> {
  share(ticks, tick, limit).flat_map(runs => List.filled(runs.count, Int(runs.ticks)))
}

test "a step is shared only once it's longer than the limit" {
  expect each_run(0, :tenth, :s30) == [0]
  expect each_run(600, :tenth, :s60) == [600]
  expect each_run(602, :tenth, :s60) == [301, 301]
  expect each_run(1200, :tenth, :s60) == [600, 600]
  expect each_run(48_000, :tenth, :unlimited) == [48_000]
}

test "ticks that are left over go to the first runs, one each" {
  expect each_run(601, :tenth, :s60) == [301, 300]
  expect each_run(1202, :tenth, :s60) == [401, 401, 400]
  expect each_run(61, :second, :s30) == [21, 20, 20]
}

test "a coarse timer stops at its last tick under 99.9 s" {
  expect each_run(1998, :tenth, :s99_9) == [999, 999]
  expect each_run(398, :half, :s99_9) == [199, 199]
  expect each_run(399, :half, :s99_9) == [133, 133, 133]
  expect each_run(198, :second, :s99_9) == [99, 99]
  expect each_run(199, :second, :s99_9) == [67, 66, 66]
}

// Deals out the ticks like playing cards, to one run more each time, until none is too long.
fn dealt(ticks: Int, tick: Tick, most_tenths: Int) -> List<Int> {
  var count = 1
  loop {
    var runs = List.filled(count, 0)
    for it in 0..ticks { runs[it % count] += 1 }
    if runs.all(run => run * tick.tenths <= most_tenths) { return runs }
    count += 1
  }
}

// This covers the longest step, which is eight times the longest base time.
type StepTenths = Int where 0 <= it <= 48_000

test "sharing matches dealing the ticks out one by one" (tenths: StepTenths, tick: Tick) {
  (limit, most_tenths) = each((Limit.s30, 300), (Limit.s60, 600), (Limit.s99_9, 999))
  ticks = tenths / tick.tenths
  expect each_run(ticks, tick, limit) == dealt(ticks, tick, most_tenths)
}
