// Finds the windows of a register that agree with all but a few of some symbols.

part proofs/clues

import ../damage { Allowance }
import ./equations { Equations }
import ./field { are_below }
import ./grouping { independent_groups }
import ./readings { max_readings, misreads_of, reading_count, readings }
import ./recurrence { Recurrence, Weights }

// A readable symbol of a glimpse, and where it is in it. A sample is a list of some of a glimpse's
// sightings, so it fits wherever the whole glimpse does.
pub data Sighting<Spot> { at: Spot, symbol: u8 }

// A sighting's symbol, and the weights that make it from the window, unless it was misread.
pub data Clue { weights: Weights, symbol: u8 }

pub spec fn is_wrong(rule: Recurrence, clue: Clue, window: [u8]) -> Bool {
  rule.weigh(clue.weights, window) != clue.symbol
}

pub spec fn wrong_count(rule: Recurrence, clues: [Clue], window: [u8]) -> Int {
  clues.count(clue => is_wrong(rule, clue, window))
}

pub spec fn fits_clues(rule: Recurrence, clues: [Clue], allowance: Int, window: [u8]) -> Bool {
  opaque

  claim if result { rule.is_window(window) }

  rule.is_window(window) and wrong_count(rule, clues, window) <= allowance
}

// Returns each window that at most `allowance` clues disagree with, or none if that's too much
// work.
pub fn windows_fitting_clues(
  rule: Recurrence,
  clues: [Clue],
  allowance: Allowance,
) -> Set<List<u8>>? {
  proved require every clue in clues { rule.is_window(clue.weights) }

  claim every wanted: List<u8> {
    if result is some(found) and fits_clues(rule, clues, allowance, wanted) { found.has(wanted) }
  }

  group_of = independent_groups(rule.field, clues.map(clue => clue.weights), allowance + 1)
  count = try cheapest_count(rule, group_of, allowance)
  tolerance = allowance / count

  var windows = Set<List<u8>>()
  for group in 0..count {
    // A window that hasn't been found has too many wrong clues in each of the groups so far.
    invariant every wanted: List<u8> {
      if group > 0 and fits_clues(rule, clues, allowance, wanted) and not windows.has(wanted) {
        group * (tolerance + 1)
          <= wrong_before(rule, clues, group_of, wanted, group, clues.size)
          <= allowance
      }
    }

    proposed = windows_from(rule, members(clues, group_of, group), tolerance)
    prove every wanted: List<u8> {
      if fits_clues(rule, clues, allowance, wanted)
          and not windows.has(wanted)
          and not proposed.has(wanted) {
        (group + 1) * (tolerance + 1)
          <= wrong_before(rule, clues, group_of, wanted, group + 1, clues.size)
          <= allowance
      }
    } by {
      groups_share_wrong_clues(rule, clues, group_of, wanted, group, clues.size)
    }

    spec earlier = windows
    for done, window in proposed {
      invariant every wanted: List<u8> {
        if earlier.has(wanted)
            or (proposed[..done].has(wanted) and fits_clues(rule, clues, allowance, wanted)) {
          windows.has(wanted)
        }
      }

      if passes_clues(rule, clues, allowance, window) { windows.add(window) }
    }
  }

  windows
}

// Tries one window on the clues. It passes if at most `allowance` of them are wrong.
pub fn passes_clues(rule: Recurrence, clues: [Clue], allowance: Allowance, window: [u8]) -> Bool {
  proved require every clue in clues { rule.is_window(clue.weights) }

  claim if fits_clues(rule, clues, allowance, window) { result }

  var wrong = 0
  for done, clue in clues {
    invariant if rule.is_window(window) { wrong == wrong_count(rule, clues[..done], window) }

    wrong += Int(rule.field.dot(clue.weights, window) != clue.symbol)
    if wrong > allowance { return false }
  }

  true
}

// Returns how many of the groups to use. With more of them, each can be allowed fewer misreads, but
// the later ones may be short of clues.
fn cheapest_count(rule: Recurrence, group_of: [Int?], allowance: Allowance) -> Int? {
  sizes = List.filled_by(allowance + 1, group => group_of.count(each => each == group))
  var cheapest: Int? = none, fewest = i128(max_readings + 1)
  for count in 1..=sizes.size {
    var total = i128(0)
    for known in sizes[..count] {
      total += reading_count(known, rule.order() - known, rule.field.size, allowance / count)
    }

    if total < fewest { (cheapest, fewest) = (count, total) }
  }

  cheapest
}

fn members(clues: [Clue], group_of: [Int?], group: Int) -> List<Clue> {
  claim result == members_before(clues, group_of, group, clues.size)

  var chosen = List<Clue>()
  for at, clue in clues {
    if group_of[at] == group { chosen.push(clue) }
  }

  chosen
}

// Solves for the window with each way to read some independent clues.
fn windows_from(rule: Recurrence, clues: [Clue], tolerance: Allowance) -> List<List<u8>> {
  claim every wanted: List<u8> {
    if fits_clues(rule, clues, tolerance, wanted) { result.has(wanted) }
  }

  seen = clues.map(clue => some(clue.symbol))
  ways = readings(seen, rule.field.size, tolerance)
  prove every wanted: List<u8> {
    if fits_clues(rule, clues, tolerance, wanted) {
      any way in ways { way == true_reading(rule, clues, wanted) }
    }
  } by {
    wrong_clues_are_misreads(rule, clues, seen, wanted, clues.size)
  }

  var windows = List<List<u8>>()
  for done, reading in ways {
    invariant every wanted: List<u8> {
      every index in 0..done {
        if rule.is_window(wanted) and ways[index] == true_reading(rule, clues, wanted) {
          windows.has(wanted)
        }
      }
    }

    windows.append(solutions(rule, clues, reading))
  }

  windows
}

// Returns each window that gives these symbols in place of the clues' own.
fn solutions(rule: Recurrence, clues: [Clue], symbols: [u8]) -> List<List<u8>> {
  claim every wanted: List<u8> {
    if rule.is_window(wanted) and symbols == true_reading(rule, clues, wanted) {
      result.has(wanted)
    }
  }

  var equations = Equations(rule.field, rule.order())
  for at, clue in clues {
    invariant identical(equations.field, rule.field) and every wanted: List<u8> {
      if rule.is_window(wanted) and symbols == true_reading(rule, clues, wanted) {
        equations.allows(wanted)
      }
    }

    if not equations.add(clue.weights, symbols[at]) { return [] }
  }

  windows = List.filled_by(equations.solution_count(), index => equations.solution(index))
  prove every wanted: List<u8> {
    if equations.allows(wanted) { windows[equations.index_of(wanted)] == wanted }
  }

  windows
}
