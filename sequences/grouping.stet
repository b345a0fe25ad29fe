// Sorts weights into groups, each of which is linearly independent, and leaves out as few as it
// can. This is Edmonds's matroid partition.
//
// A full group fixes the register's window, as a whole window of a sheet does. So a glimpse with n
// separate, readable windows fills n groups, wherever those windows are. Looking for the windows
// themselves would be a packing problem, and would miss groups that are scattered among the dirt.

import ./equations { Equations }
import ./field { Field }
import ./recurrence { Weights }

type Grouping {
  field: Frozen<Field>,
  items: [Weights],
  groups: List<List<Int>>,  // These hold indexes of items.
  group_of: List<Int?>,
  stuck: Set<Int> = Set(),  // Moving these once failed to make room, so it always will.
}

// Returns each item's group, or none if it's left out. No group could be larger than the first.
pub fn independent_groups(field: Frozen<Field>, items: [Weights], count: Size) -> List<Int?> {
  var grouping = Grouping {
    field,
    items,
    groups: List.filled_by(count, _ => []),
    group_of: List.filled_by(items.size, _ => none),
  }

  for item, weights in items {
    if grouping.groups.all(group => group.size == weights.size) { break }
    grouping.add(item)
  }

  grouping.group_of
}

// Puts an item in a group, if need be by displacing one that can go elsewhere, and so on. The
// search has to be breadth first, since only a shortest chain is sure to keep every group
// independent.
fn Grouping.add(edit self, newcomer: Int) {
  var queue: List<Int> = [newcomer], displaced_by = Map<Int, Int>(), done = 0
  while done < queue.size {
    item = queue[done]
    done += 1
    for group in 0..@groups.size {
      if @group_of[item] == group { continue }
      rivals = @rivals(item, group) else {
        @move_chain(item, group, displaced_by)
        return
      }

      for rival in rivals {
        if displaced_by.has(rival) or @stuck.has(rival) { continue }
        displaced_by[rival] = item
        queue.push(rival)
      }
    }
  }

  @stuck.extend(queue)
}

// Returns the members of a group that an item could replace, or none if it can simply join them.
// They're the ones that it's a weighted sum of.
fn Grouping.rivals(self, item: Int, group: Int) -> List<Int>? {
  members = @groups[group]
  var equations = Equations(@field, members.size)
  for at, weight in @items[item] {
    if not equations.add(members.map(member => @items[member][at]), weight) { return none }
  }

  var rivals = List<Int>()
  for at, factor in equations.solution(0) {
    if factor != 0 { rivals.push(members[at]) }
  }

  rivals
}

// Moves an item to a group, then the one that displaced it into its old place, and so on.
fn Grouping.move_chain(edit self, last: Int, vacancy: Int, displaced_by: Map<Int, Int>) {
  var item = last, group = vacancy
  loop {
    @groups[group].push(item)
    group = replace(edit @group_of[item], group) else return
    @groups[group].retain(member => member != item)
    item = displaced_by.get(item) else panic("only the newcomer wasn't displaced")
  }
}
