// Tries the stretch at each position in turn, on a part of the arc that's been written out.

part of arc_search

// Returns the first two positions where the stretch fits, by writing out the whole arc.
pub fn ArcSearch.scan(self) -> List<Int> {
  claim @is_answer(result)

  symbols = @arc.symbols(0, @last + @seen.size)
  var starts = List<Int>()
  for start in 0..@last + 1 {
    invariant starts.all_distinct(each => each)
      and every each: Int { starts.has(each) == (each < start and @fits(each)) }

    if @fits_on(symbols[start..], start) { starts.push(start) }
    if starts.size >= 2 { break }
  }

  starts
}

// Returns every position where the stretch fits, of `count` in a row. After the arc's last
// position, it goes back to the first. Only that part of the arc is written out.
pub fn ArcSearch.scan_from(self, first: Int, count: Size) -> List<Int> {
  require 0 <= first < @arc.length, count <= @arc.length

  claim result.all_distinct(start => start)
  claim every start: Int {
    result.has(start) == (@fits(start) and (start - first).floor_mod(@arc.length) < count)
  }

  symbols = @arc.symbols(first, count + @seen.size)
  var starts = List<Int>()
  for steps in 0..count {
    invariant starts.all_distinct(each => each) and every each: Int {
      starts.has(each) == (@fits(each) and (each - first).floor_mod(@arc.length) < steps)
    }

    start = (first + steps) % @arc.length
    prove every at, symbol in symbols[steps..] { symbol == @arc.symbol_at(start + at) } by {
      @arc.goes_round(first + steps, at)
    }

    if start <= @last and @fits_on(symbols[steps..], start) { starts.push(start) }
  }

  starts
}
