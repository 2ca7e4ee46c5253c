import ./crowds { tangles }
import ./fork_model { forked_pairs }
import ./random_edits { random_changes }

fn check_fork_warnings(laid: Layout) {
  warned = problems_in(laid)
    .filter(problem => problem.message(laid.drawn).contains("look joined"))
    .map(problem => problem.items(laid.drawn))
  expected = Set.of(forked_pairs(laid)).map(((a, b)) => [Item.connector(a), :connector(b)])
  expect warned.size == expected.size and expected.all(pair => warned.has(pair))
}

test "each pair of lines that makes a fork has one warning, and no other pair has any" (seed: u32) {
  set_time_limit(120s)
  for laid in tangles(seed, 10) { check_fork_warnings(laid) }
  for change in random_changes(seed) { check_fork_warnings(change.after) }
}
