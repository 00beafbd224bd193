import random
import ./example { Isolation }
import ./model
import ./random_examples { crowded_example, formula_example, random_example }
import ./samples { example_of, lost_update }

fn verdict_for(script: Str, isolation: Isolation = :latest_committed) -> Verdict {
  analyze(example_of(script, isolation)).verdict
}

// Lists the offending cycle with its rows counted from 1, as in "1 rw 4".
fn offending_cycle(script: Str, isolation: Isolation) -> Text {
  :not_serializable(cycle) = verdict_for(script, isolation) else return "none"
  cycle.map(link => "{link.from.row + 1} {link.kind.label} {link.to.row + 1}").join(", ")
}

test "an order is offered exactly when trying every order finds one" {
  var kinds = Map<Text, Int>()
  for seed in 0..5000 {
    example = random_example(u64(seed))
    orders = model.matching_orders(example)
    expect model.has_matching_order(example) == not orders.is_empty()
    analysis = analyze(example)
    match analysis.verdict {
      :serializable(order) => {
        expect orders.has(order)
        expect analysis.links.all(link => {
          (order.find(link.from.transaction) else 9) < (order.find(link.to.transaction) else -1)
        })

        kinds.increment("plain")
      }
      :serializable_despite(order, _) => {
        expect orders.has(order)
        kinds.increment("despite")
      }
      :not_serializable(_) => {
        expect orders.is_empty()
        kinds.increment("none")
      }
      :undecided(_) => panic("it gave up on a small example")
    }
  }

  expect kinds.size == 3 and kinds.all((_, count) => count >= 100)
}

test "the verdict is exact for six, seven and eight linked transactions" {
  set_time_limit(120s)
  count = each(6, 7, 8)
  var searched = Map<Bool, Int>()
  for seed in 0..2000 {
    example = crowded_example(u64(seed), count)
    verdict = analyze(example).verdict
    has_order = model.has_matching_order(example)
    expect verdict is not :undecided(_)
    expect (verdict.order() is not none) == has_order
    if verdict.cycle() is not none and model.group_of(example, 0).size == count {
      searched.increment(has_order)
    }
  }

  // The search itself was tried at this size, with each answer.
  expect searched.size == 2 and searched.all((_, times) => times >= 100)
}

fn edges_of(links: [Link]) -> List<(Transaction, Transaction)> {
  links.map(link => (link.from.transaction, link.to.transaction))
}

test "a cycle is blamed only if its group has no order, and is a shortest one if those will do" {
  set_time_limit(120s)
  for seed in 0..2000 {
    example = if seed % 2 == 0 { random_example(u64(seed)) } else { crowded_example(u64(seed), 6) }

    verdict = analyze(example).verdict
    cycle = verdict.cycle() else {
      expect model.shortest_cycle_size(edges_of(model.links(example))) is none
      continue
    }

    group = model.only(example, model.group_of(example, cycle[0].from.transaction))
    expect model.has_matching_order(group) == (verdict is not :not_serializable(_))

    shortest = model.shortest_cycle_size(edges_of(model.links(group))) else panic("it has no cycle")
    if cycle.size != shortest {
      expect verdict is :not_serializable(_)
      passed_over = model.cycles_of(model.links(group), shortest)
      expect passed_over.any(other => not model.is_whole_anomaly(group, other))
    }
  }
}

test "each read and item of an offending cycle is one that a nearest order gets wrong" {
  set_time_limit(120s)
  var blamed = 0
  for seed in 0..2000 {
    example = if seed % 2 == 0 { random_example(u64(seed)) } else { crowded_example(u64(seed), 5) }

    :not_serializable(cycle) = analyze(example).verdict else continue
    misses = model.near_misses(example).flat_map(set => set.keys())
    for link in cycle { expect misses.any(miss => model.is_about(miss, link)) }
    blamed += 1
  }

  expect blamed >= 200
}

// Reads and writes that make just these links, each on an item of its own. Each write puts `value`
// over a 0, so a cycle is harmless if that's 0 too.
fn steps_for_links(edges: [(Transaction, Transaction)], value: Int) -> List<Text> {
  reads = edges.map(((from, to)) => "{from + 1} read k{from}_{to}")
  writes = edges.map(((from, to)) => "{to + 1} write k{from}_{to}={value}")
  reads + writes
}

// A ring through all of these transactions, with up to two shortcuts.
fn random_ring(edit rng: random.Rng, columns: [Transaction]) -> List<(Transaction, Transaction)> {
  var edges = List.filled_by(columns.size, at => (columns[at], columns[(at + 1) % columns.size]))
  for _ in 0..rng.below(3) {
    (from, to) = (columns[rng.below(columns.size)], columns[rng.below(columns.size)])
    if from != to { edges.push_unique((from, to)) }
  }

  edges
}

test "a long cycle is a shortest one too, and a harmless group beside it isn't blamed" {
  var sizes = Set<Int>()
  for seed in 0..500 {
    var rng = random.new(u64(seed))
    var columns: List<Transaction> = List.filled_by(12, column => column)
    rng.shuffle(edit columns)
    harmless = random_ring(edit rng, columns[..4])
    harmful = random_ring(edit rng, columns[4..])
    commits = columns.sorted().map(column => "{column + 1} commit")
    steps = steps_for_links(harmless, 0) + steps_for_links(harmful, 1) + commits

    :not_serializable(cycle) = verdict_for(steps.join("; ")) else panic("nothing was blamed")
    expect edges_of(cycle).all(edge => harmful.has(edge))
    expect model.shortest_cycle_size(harmful) == cycle.size
    sizes.add(cycle.size)
  }

  expect sizes == Set.of([2, 3, 4, 5, 6, 7, 8])
}

test "lost updates and write skew have a cycle, whatever reads see" {
  isolation = each(Isolation.all)
  expect offending_cycle(lost_update, isolation) == "3 ww 4, 2 rw 3"
  skew = "1 read x; 2 read y; 1 write y=1; 2 write x=1; 1 commit; 2 commit"
  expect offending_cycle(skew, isolation) == "1 rw 4, 2 rw 3"
}

test "a snapshot cures read skew" {
  skew = "1 read x; 2 write x=1; 2 write y=1; 2 commit; 1 read y; 1 commit"
  expect offending_cycle(skew, :latest_committed) == "1 rw 2, 3 wr 5"
  expect verdict_for(skew, :snapshot) == :serializable([0, 1])
}

test "a read-only transaction can close a cycle of three" {
  start = "2 read x; 2 read y; 1 write y=20; 1 commit; 3 read x; 3 read y"
  end = "2 write x=-11; 2 commit"
  expect offending_cycle("{start}; 3 commit; {end}", :snapshot) == "3 wr 6, 5 rw 8, 2 rw 3"
  expect verdict_for("{start}; 3 abort; {end}", :snapshot) == :serializable([1, 0])
}

test "transactions with no links are ordered by commit" {
  expect verdict_for("1 read x; 2 read x; 3 commit; 2 commit; 1 commit") == :serializable([2, 1, 0])
  expect verdict_for(each("", "1 read x", "1 abort")) == :serializable([])
}

test "a harmless cycle isn't blamed for another group's anomaly" {
  harmless = "3 read y; 4 write y=0; 4 commit; 3 write y=1; 3 commit"
  expect verdict_for(harmless) is :serializable_despite([3, 2], _)
  expect offending_cycle("{harmless}; {lost_update}", :snapshot) == "8 ww 9, 7 rw 8"
}

test "a harmless cycle isn't blamed for an anomaly that it's linked to" {
  repeated = "1 read y; 2 write y=0; 2 commit; 1 read y; 1 commit"
  lost = "3 read x; 4 read x; 3 write x=1; 4 write x=2; 3 commit; 4 commit"
  reader = "5 read x; 5 read y; 5 commit"
  expect offending_cycle("{repeated}; {lost}; {reader}", :latest_committed) == "8 ww 9, 7 rw 8"

  // The same two transactions have a harmless cycle on x, and lose an update of y.
  start = "1 read x; 1 read y; 2 read y; 2 write x=0; 2 write y=1; 2 commit"
  expect offending_cycle("{start}; 1 read x; 1 write y=2; 1 commit", :latest_committed)
    == "2 rw 5, 5 ww 8"
}

test "a read that can't be repeated is shown by its own cycle, though a longer one offends too" {
  start = "1 read x; 2 write x=1; 2 commit; 1 read x"
  expect offending_cycle("{start}; 3 write x=2; 3 commit; 1 write x=3; 1 commit", :latest_committed)
    == "1 rw 2, 2 wr 4"
}

test "a cycle that offends by itself is kept, though its transactions have other anomalies" {
  start = "1 read y; 1 read x; 3 write x=1; 3 commit; 2 write x=2; 2 write y=2; 2 commit"
  expect offending_cycle("{start}; 1 write x=3; 1 commit", :snapshot) == "1 rw 6, 5 ww 8"
}

test "three transactions that lose an update are shown by a cycle of two" {
  reads = "1 read x; 2 read x; 3 read x"
  writes = "1 write x=1; 1 commit; 2 write x=2; 2 commit; 3 write x=3; 3 commit"
  expect offending_cycle("{reads}; {writes}", :latest_committed) == "4 ww 6, 2 rw 4"
}

test "the anomaly is found behind many harmless cycles" {
  starts = List.filled_by(100, at => "{at + 2} read y")
  ends = List.filled_by(100, at => "{at + 2} read y; {at + 2} commit")
  harmless = starts + ["1 write y=0; 1 commit"] + ends
  lost = "102 read y; 102 read x; 103 read x; 102 write x=1; 103 write x=2; 102 commit; 103 commit"
  :not_serializable(cycle) = verdict_for("{harmless.join("; ")}; {lost}") else panic("it has none")
  expect cycle.all(link => link.item == "x")
}

test "each of several groups with a harmless cycle has its place in the order" {
  first = "1 read x; 2 write x=0; 2 commit; 1 write x=1; 1 commit"
  second = "4 read y; 5 write y=0; 5 commit; 4 write y=1; 4 commit"
  expect verdict_for("{first}; 3 commit; {second}") is :serializable_despite([1, 0, 2, 4, 3], _)
}

test "a search that gives up claims neither answer, unless another group settles it" {
  expect verdict_for(samples.hard_search(30)) is :undecided(_)
  anomaly = "31 read z; 32 write z=1; 32 commit; 31 read z; 31 commit"
  expect verdict_for("{samples.hard_search(30)}; {anomaly}") is :not_serializable(_)
}

test "with formulas, the links and the verdict are those of their results typed as numbers" {
  for seed in 0..2000 {
    example = formula_example(u64(seed))
    (analysis, typed) = (analyze(example), analyze(model.with_results(example)))
    expect analysis.links == typed.links and analysis.verdict == typed.verdict

    // The model works the formulas out afresh in each order.
    orders = model.matching_orders(example)
    expect if analysis.verdict.order() is some(order) {
      orders.has(order)
    } else {
      orders.is_empty()
    }
  }
}
