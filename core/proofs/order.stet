// Why halves that each say something new do so in any order. A read's arrive in the order of their
// shards, and not in the one that they were planned in.

part of planner

pub proof fn any_of_them_are_new(layout: Layout, all: [Half], picks: [Half]) {
  require are_new(layout, all), every half in picks { picks.count_of(half) <= all.count_of(half) }
  claim are_new(layout, picks) and picks.size <= all.size

  prove every half in picks { all.has(half) and picks.count_of(half) == 1 } by {
    each_comes_once(layout, all, half)
  }

  prove every index, half in picks { not determines_half(layout, picks[..index], half) } by {
    none_follows_from_the_others(layout, all, picks[..index], half)
  }

  pigeonhole(picks, half => half, all)
}

pub proof fn each_comes_once(layout: Layout, all: [Half], half: Half) {
  require are_new(layout, all)
  claim all.count_of(half) <= 1

  if all.last() is some(last) {
    earlier = all[..all.size - 1]
    new_halves_differ(layout, earlier, [last])
    each_comes_once(layout, earlier, half)
  }
}

proof fn none_follows_from_the_others(layout: Layout, all: [Half], others: [Half], half: Half) {
  require are_new(layout, all), all.has(half), not others.has(half)
  require every other in others { all.has(other) }
  claim not determines_half(layout, others, half)
  decreases all.size

  last = all[all.size - 1]
  earlier = all[..all.size - 1]
  if not determines_half(layout, others, half) { return }
  if half == last {
    more_determine_half(layout, others, earlier, last)
    return
  }

  // If it took the last one to determine this half, then earlier ones would determine the last.
  rest = others.filter(other => other != last)
  none_follows_from_the_others(layout, earlier, rest, half)
  more_determine_half(layout, others, rest + [last], half)
  halves_exchange(layout, rest, last, half)
  more_determine_half(layout, rest + [half], earlier, last)
}

proof fn halves_exchange(layout: Layout, halves: [Half], needed: Half, target: Half) {
  require determines_half(layout, halves + [needed], target),
    not determines_half(layout, halves, target)
  claim determines_half(layout, halves + [target], needed)

  rows = rows_of(layout, halves)
  prove rows_of(layout, halves + [needed]) == rows + [row_of(layout, needed)]
  algebra.exchange(rows, row_of(layout, needed), row_of(layout, target))
}
