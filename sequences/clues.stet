// Finds the windows of a register that agree with all but a few of some symbols.

import ../damage { Allowance, at_most }
import ./equations { Equations }
import ./grouping { independent_groups }
import ./readings { max_readings, reading_count, readings }
import ./recurrence { Recurrence, Weights }

// A symbol that was seen, and the weights that make it from the window, unless it was misread.
pub data Clue { weights: Weights, symbol: u8 }

// Returns each window that at most `allowance` clues disagree with, or none if that's too much
// work.
pub fn windows_near(rule: Recurrence, clues: [Clue], allowance: Allowance) -> Set<List<u8>>? {
  group_of = independent_groups(rule.field, clues.map(clue => clue.weights), allowance + 1)
  count = try cheapest_count(rule, group_of, allowance)

  var windows = Set<List<u8>>()
  for group in 0..count {
    for window in windows_from(rule, members(clues, group_of, group), allowance / count) {
      if at_most(allowance, clues, clue => rule.field.dot(clue.weights, window) != clue.symbol) {
        windows.add(window)
      }
    }
  }

  windows
}

// Returns how many of the groups to use. With more of them, each can be allowed fewer misreads, but
// the later ones may be short of clues.
fn cheapest_count(rule: Recurrence, group_of: [Int?], allowance: Allowance) -> Int? {
  sizes = List.filled_by(allowance + 1, group => group_of.count(each => each == group))
  var cheapest: Int? = none, fewest = i128(max_readings + 1)
  for count in 1..=sizes.size {
    var total = i128(0)
    for known in sizes[..count] {
      total += reading_count(known, rule.order() - known, rule.field.size, allowance / count)
    }

    if total < fewest { (cheapest, fewest) = (count, total) }
  }

  cheapest
}

fn members(clues: [Clue], group_of: [Int?], group: Int) -> List<Clue> {
  var chosen = List<Clue>()
  for at, clue in clues {
    if group_of[at] == group { chosen.push(clue) }
  }

  chosen
}

// Solves for the window with each way to read some independent clues.
fn windows_from(rule: Recurrence, clues: [Clue], tolerance: Allowance) -> List<List<u8>> {
  var windows = List<List<u8>>()
  for reading in readings(clues.map(clue => some(clue.symbol)), rule.field.size, tolerance) {
    windows.append(solutions(rule, clues, reading))
  }

  windows
}

// Returns each window that gives these symbols in place of the clues' own.
fn solutions(rule: Recurrence, clues: [Clue], symbols: [u8]) -> List<List<u8>> {
  var equations = Equations(rule.field, rule.order())
  for at, clue in clues {
    if not equations.add(clue.weights, symbols[at]) { return [] }
  }

  List.filled_by(equations.solution_count(), index => equations.solution(index))
}
