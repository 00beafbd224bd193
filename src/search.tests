import ./model
import ./random_examples { random_example }
import ./samples { example_of, lost_update }

fn finding_for(script: Str) -> Finding {
  example = example_of(script)
  find_order(outcome.run(example), example.committed())
}

// Returns `count` transactions that run one after another, numbered from T3.
fn one_after_another(count: Int, action: fn(Int) -> Text) -> Text {
  List.filled_by(count, at => "{at + 3} {action(at + 3)}; {at + 3} commit").join("; ")
}

test "it finds an order exactly when trying every order does" {
  for seed in 0..3000 {
    example = random_example(u64(seed))
    orders = model.matching_orders(example)
    match find_order(outcome.run(example), example.committed()) {
      :found(order) => expect orders.has(order)
      :impossible => expect orders.is_empty()
      :gave_up => panic("it gave up on a small example")
    }
  }
}

test "a lost update has no order, unless a later write hides it" {
  expect finding_for(lost_update) == :impossible
  hidden = "1 read x; 2 write x=2; 2 commit; 1 write x=1; 1 commit; 3 write x=3; 3 commit"
  expect finding_for(hidden) == :found([0, 1, 2])
}

test "many readers or blind writers don't make it give up" {
  readers = one_after_another(60, _ => "read x")
  writers = one_after_another(60, number => "write x={number}")
  expect finding_for("{readers}; {lost_update}") == :impossible
  expect finding_for("{lost_update}; {writers}") == :impossible
}

test "a read that can't be repeated settles it, however many transactions there are" {
  writers = one_after_another(60, number => "write x={number % 2}")
  expect finding_for("1 read x; 2 write x=1; 2 commit; 1 read x; 1 commit; {writers}")
    == :impossible
}

test "it gives up, and says so, when there are too many orders to try" {
  expect finding_for(samples.hard_search(each(8, 16))) == :impossible
  expect finding_for(samples.hard_search(30)) == :gave_up
}

test "a group stands apart unless it repeats, isn't committed, or shares an item with a writer" {
  example = example_of("{lost_update}; 3 read x; 3 commit; 4 write y=1; 4 commit; 5 write x=5")
  outcome = outcome.run(example)
  (group, is_apart): (List<Transaction>, Bool) =
    each(([0, 1, 2], true), ([3], true), ([0, 2], false), ([3, 3], false), ([0, 1, 2, 4], false))

  expect Problem.new(outcome, group, Ignored {}).stands_apart(example) == is_apart
}
