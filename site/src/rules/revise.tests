import ./fixtures { Sketch, line_of, lines_of, mixed_lines, prices_on, sent_at }
import ./line { lowest_total }
import ./settle { settle_within }

test "lines of one priority give up the same percentage, until one reaches its floor" {
  lines = [line_of(2, 100_00, 90_00), line_of(1, 500_00, 300_00)]
  expect prices_on(revise(lines, :tidy, 665_00)) == [95_00, 475_00]
  expect prices_on(revise(lines, :tidy, 580_00)) == [90_00, 400_00]
}

test "each priority is used up before the next is asked" {
  lines =
    [Priority.last, :first, :next].map(priority => line_of(1, 100_00, 80_00, priority: priority))
  expect prices_on(revise(lines, :tidy, 290_00)) == [100_00, 90_00, 100_00]
  expect prices_on(revise(lines, :tidy, 280_00)) == [100_00, 80_00, 100_00]
  expect prices_on(revise(lines, :tidy, 275_00)) == [100_00, 80_00, 95_00]
  expect prices_on(revise(lines, :tidy, 241_00)) == [81_00, 80_00, 80_00]
}

test "a number that's out of reach leaves every unlocked line at its floor" {
  locked = Line { ..line_of(1, 100_00, 50_00), price: 97_53, is_locked: true }
  expect prices_on(revise([locked, line_of(3, 100_00, 81_37)], :tidy, 0)) == [97_53, 81_37]
}

test "a number over the list total raises nothing" {
  expect prices_on(revise([line_of(1, 99_99, 50_00)], :tidy, 500_00)) == [99_99]
  expect prices_on(revise([], :tidy, 500_00)).is_empty()
}

test "what a large line's step gives away is taken back on a small one" {
  lines = [line_of(50, 100_00, 50_00), line_of(1, 100_00, 0, priority: :first)]
  expect prices_on(revise(lines, :tidy, 4_990_00)) == [99_00, 40_00]
}

test "a revision keeps every rule" (sketches: List<Sketch>, steps: Steps, depth: u8) {
  lines = lines_of(sketches)
  target = highest_total(lines) - (highest_total(lines) - lowest_total(lines)) * depth / 250
  revised = revise(lines, steps, target)
  spare = target - total(revised)
  expect (spare >= 0) == (lowest_total(lines) <= target)

  for i, line in revised {
    if line.is_locked { expect line == lines[i] }
    if line.price == line.highest() { continue }

    // This line was needed, and so was its last step.
    turn = line.item.priority.turn
    without_it = lines.sum(other => {
      other.item.quantity
        * if other.item.priority.turn < turn { other.lowest() } else { other.highest() }
    })

    expect without_it > target
    expect steps.move(line, line.price + 1).amount() - line.amount() > spare
  }
}

test "a step up on one line and a step down on another add up exactly to the number" {
  // At an even 11% off, the total is $10 too low, and no line's step is worth $10.
  lines = [line_of(7, 100_00, 0), line_of(4, 100_00, 0)]
  expect prices_on(revise(lines, :tidy, 989_00)) == [91_00, 88_00]
}

test "a number that no tidy prices add up to is met from just under" {
  expect prices_on(revise([line_of(10, 100_00, 0)], :tidy, 955_00)) == [95_00]
}

test "a revision that mustn't go under a minimum stops at it, or a small step above" {
  lines = [line_of(10, 100_00, 80_00)]
  expect total(revise_not_under(lines, :tidy, 950_00)) == 950_00
  expect total(revise_not_under(lines, :tidy, 950_01)) == 960_00
  expect total(revise_not_under(lines, :tidy, 5_000_00)) == 1_000_00
  expect total(revise_not_under(lines, :tidy, 0)) == 800_00
}

test "the room that's left over a minimum is taken from the earlier priority first" {
  lines = [line_of(1, 100_00, 0), line_of(500, 100_00, 0), line_of(1, 100_00, 0, priority: :first)]
  revised = revise_within(lines, :tidy, 0, 50_070_00)
  expect prices_on(revised) == [70_00, 100_00, 0]
}

test "what a large line's step gives away goes back to a Next line before a First one" {
  lines = [line_of(1, 100_00, 0, priority: :first), line_of(1, 500_00, 0), line_of(500, 100_00, 0)]
  expect prices_on(revise(lines, :tidy, 45_530_00)) == [30_00, 500_00, 90_00]
}

test "small lines share what a large line's step leaves over, in either direction" {
  lines = List.filled(4, line_of(1, 1_000_00, 600_00)) + [line_of(100, 1_000_00, 800_00)]
  expect prices_on(revise(lines, :tidy, 93_840_00)) == [960_00, 960_00, 960_00, 960_00, 900_00]
  expect prices_on(revise_within(lines, :tidy, 0, 94_200_00))
    == [800_00, 800_00, 800_00, 800_00, 910_00]
}

// The prices for a number, and those that stop short at it, before and after they're settled.
fn all_revisions(seed: u64, steps: Steps) -> List<List<Line>> {
  (lines, number) = mixed_lines(seed)
  [
    revise(lines, steps, number),
    revise_within(lines, steps, 0, number),
    settle.settle(lines, steps, number),
    settle_within(lines, steps, 0, number),
  ]
}

fn step_of(line: Line, steps: Steps) -> Int { steps.size_for(line.item.list) }

// How far a unit price may stray so that the total adds up to a number.
fn stray_of(line: Line, steps: Steps) -> Int { max(step_of(line, steps), line.item.list * 3 / 100) }

test "no line gives what one of an earlier priority could give in its place" (
  seed: u64,
  steps: Steps,
) {
  for revised in all_revisions(seed, steps) {
    for early in revised {
      unused = early.item.quantity * (early.price - early.item.floor - stray_of(early, steps))
      for late in revised.filter(line => line.item.priority.turn > early.item.priority.turn) {
        both_steps = [early, late].sum(line => line.item.quantity * step_of(line, steps))
        expect min(unused, late.concession()) < both_steps
      }
    }
  }
}

test "lines that are alike get nearly the same price, wherever they stand" (
  seed: u64,
  steps: Steps,
) {
  for revised in all_revisions(seed, steps) {
    for line in revised {
      for twin in revised.filter(other => other.item == line.item) {
        // They may stray in opposite directions, and then one may step up to clear the number.
        expect line.price - twin.price <= 2 * stray_of(line, steps) + step_of(line, steps)
      }
    }
  }
}

test "lines of one priority give up the same percentage of their sent prices" {
  lines = [sent_at(line_of(1, 100_00, 0), 50_00), line_of(1, 100_00, 0)]
  expect prices_on(revise(lines, :tidy, 180_00)) == [50_00, 100_00]
  expect prices_on(revise(lines, :tidy, 135_00)) == [45_00, 90_00]
}

test "a priority that isn't asked stays at its sent price" {
  lines = [line_of(1, 100_00, 0), sent_at(line_of(1, 100_00, 0, priority: :last), 93_37)]
  expect prices_on(revise(lines, :tidy, 183_37)) == [90_00, 93_37]
}
