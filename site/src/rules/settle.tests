import ./fixtures { line_of, mixed_lines, prices_on, sent_at }

// Its step is $100.
const bulk = line_of(100, 100_00, 0, priority: :first)

test "an earlier line gives the whole steps that it can, even if it isn't a small one" {
  lines = [bulk, line_of(30, 100_00, 0), line_of(1, 100_00, 0, priority: :last)]
  expect prices_on(settle(lines, :tidy, 13_025_00)) == [100_00, 98_00, 85_00]
}

test "Last isn't asked once Next has left less than one of its steps" {
  lines = [bulk, line_of(6, 100_00, 0, priority: :last), line_of(10, 100_00, 0)]
  expect prices_on(settle(lines, :tidy, 11_535_00)) == [100_00, 100_00, 93_00]
  expect prices_on(settle(lines, :tidy, 11_536_00)) == [100_00, 99_00, 94_00]
}

test "when Last covers a step, it's a Next line that takes one back, and not a First line" {
  first = line_of(10, 100_00, 98_00, priority: :first)
  lines = [bulk, first, line_of(10, 100_00, 0), line_of(1, 100_00, 0, priority: :last)]
  expect prices_on(settle(lines, :tidy, 12_065_00)) == [100_00, 98_00, 99_00, 95_00]
}

test "stopping short meets the number, even by more than it would have missed it" {
  lines = [bulk, line_of(10, 100_00, 0, priority: :last)]
  expect total(settle_within(lines, :tidy, 10_999_00, 10_950_00)) == 10_990_00
}

test "stopping short trades steps to meet a number that's right at her limit" {
  late = [line_of(1, 30_00, 22_50, priority: :last), line_of(1, 5_00, 4_80, priority: :last)]
  lines = [line_of(1, 1_000_00, 960_00, priority: :first), late[0], late[1]]
  expect total(settle_within(lines, :tidy, 1_000_00, 1_000_00)) == 1_000_00
}

test "a small line covers a step from its sent price" {
  lines = [sent_at(bulk, 90_00), sent_at(line_of(1, 100_00, 0, priority: :last), 80_50)]
  expect prices_on(settle(lines, :tidy, 9_060_00)) == [90_00, 60_00]
}

// Drawn lines, with a number and a minimum that's far under it, near it or far over it.
data Negotiation { seed: u64, steps: Steps, leeway: u16?, has_number: Bool }

fn Negotiation.bounds(self) -> (Int, Int) {
  (_, number) = mixed_lines(@seed)
  if @has_number { (number, @leeway.map(room => number - room) else 0) } else { (0, number) }
}

fn Negotiation.lines(self) -> List<Line> { mixed_lines(@seed).0 }

fn Negotiation.settled(self, lines: [Line]) -> List<Line> {
  (target, minimum) = @bounds()
  settle_within(lines, @steps, target, minimum)
}

// The priorities that come after those which could reach the number.
fn Negotiation.spared(self) -> List<Priority> {
  (lines, number) = mixed_lines(@seed)
  Priority.all.filter(priority => line.lowest_total(locked_from(lines, priority)) <= number)
}

fn locked_from(lines: [Line], priority: Priority) -> List<Line> {
  lines.map(line => Line { ..line, is_locked: line.item.priority.turn >= priority.turn })
}

fn given_from(lines: [Line], priority: Priority) -> Int {
  lines.filter(line => line.item.priority.turn >= priority.turn).sum(line => line.concession())
}

test "a priority that isn't needed gives only if the total would be farther without it" (
  drawn: Negotiation,
) {
  (target, _) = drawn.bounds()
  settled = drawn.settled(drawn.lines())
  for priority in drawn.spared() {
    if given_from(settled, priority) == 0 { continue }
    without = total(drawn.settled(locked_from(drawn.lines(), priority)))
    expect if without > target {
      total(settled) < without
    } else {
      without < total(settled) <= target
    }
  }
}

test "stopping short of the number leaves a later priority less than any earlier line's step" (
  drawn: Negotiation,
) {
  (target, _) = drawn.bounds()
  settled = drawn.settled(drawn.lines())
  if total(settled) <= target { return }
  for priority in drawn.spared() {
    for early in settled.filter(line => line.item.priority.turn < priority.turn) {
      step = early.item.quantity * drawn.steps.size_for(early.item.list)
      expect early.price == early.item.floor or step > given_from(settled, priority)
    }
  }
}

test "stopping short meets any number that's met without approval" (drawn: Negotiation) {
  (target, minimum) = drawn.bounds()
  if minimum <= total(settle(drawn.lines(), drawn.steps, target)) <= target {
    expect total(drawn.settled(drawn.lines())) <= target
  }
}
