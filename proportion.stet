// Decides how the page's spare room is spent.

import ./grid { Grid }

// Returns the position that each time would have on a proportional scale.
pub fn wishes(grid: Grid, page_height: Int) -> List<Int> {
  [first, .., last] = grid.times else return []
  grid.times.map(time => {
    page_height.mul_div((time - first).micros(), (last - first).micros(), :half_even)
      else panic("a time is off the page")
  })
}
