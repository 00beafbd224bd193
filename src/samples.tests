// Examples for the tests of every module.
import ./example { Action, Example, Isolation, Step }
import ./notation

pub const lost_update = "1 read x; 2 read x; 1 write x=1; 2 write x=2; 1 commit; 2 commit"

// The same with formulas, for an initial balance of 100.
pub const lost_deposit = "1 read balance; 2 read balance; 1 write balance=balance+10; 1 commit; "
  + "2 write balance = balance + 20; 2 commit"

// It fits in 64 bits if x begins as `just_below_half`, but not if T2 runs before T1.
pub const near_overflow = "1 read x; 2 read x; 1 write x=x*2; 1 commit; 2 write x=x+1; 2 commit"
pub const just_below_half = "x=4611686018427387903"

// T1 works from a read that has gone stale, and then reads again.
pub const stale_read =
  "1 read x; 2 write x=5; 2 commit; 1 write y=x+1; 1 read x; 1 write z=x+y; 1 commit"

// With snapshots, T3 only reads, and yet closes a cycle.
pub const read_only_anomaly = "2 read checking; 2 read savings; 1 read savings; "
  + "1 write savings=savings+20; 1 commit; 3 read checking; 3 read savings; 3 commit; "
  + "2 write checking=checking-11; 2 commit"

const shipped = embed "../examples/"

pub fn shipped_names() -> List<Text> { shipped.map(file => "{file.0}") }

// The text of a file in examples/.
pub fn shipped_text(name: Str) -> Text {
  (_, bytes) = shipped.first_where(file => file.0 == name) else panic("there's no such example")
  bytes.utf8() else panic("it isn't text")
}

// Reads steps such as "1 read x; 2 write x=5; 2 commit", where 1 stands for T1.
pub fn steps_of(script: Str) -> List<Step> {
  script.split(';').filter(part => not part.is_blank()).map(part => {
    (digits, some(action)) = part.trim().cut(' ') else panic("a step has no action")
    number = digits.to_int() else panic("a step has no transaction")
    Step { transaction: number - 1, action: notation.parse_action(action) }
  })
}

pub fn example_of(
  script: Str,
  isolation: Isolation = :latest_committed,
  initial: Str = "",
) -> Example {
  var example = Example.new()
  example.set_steps(steps_of(script))
  example.isolation = isolation
  example.set_initial_values(notation.parse_values(initial))
  example
}

// T1 to T5 read x, and then each adds 1, beginning with T5, which ends with this step.
pub fn five_counters(end: Str) -> Text {
  var script = "1 read x; 2 read x; 3 read x; 4 read x; 5 read x; 5 write x=x+1; 5 {end}"
  for number in reverse 1..=4 { script.add("; {number} write x=x+1; {number} commit") }
  script
}

// Each transaction reads what the one before it writes, so the cycle has this many links.
pub fn ring(size: Int) -> Text {
  reads = List.filled_by(size, at => "{at + 1} read k{at}")
  writes = List.filled_by(size, at => "{at + 1} write k{(at + 1) % size}=1; {at + 1} commit")
  (reads + writes).join("; ")
}

// T1 sees x and y differ, though everyone else sets them alike, so no serial order matches. But the
// search only finds that out after it has tried the other transactions in every combination.
pub fn hard_search(transaction_count: Int) -> Text {
  var script = "1 read x; 2 write x=1; 2 write y=1; 2 commit; 1 read y; 1 commit"
  for number in 3..=transaction_count {
    script.add("; {number} write x={number % 2}; {number} write y={number % 2}; {number} commit")
  }

  script
}
