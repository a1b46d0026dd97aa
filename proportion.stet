// Decides how the page's spare room is spent.
//
// Each round finds the largest scale, in height per unit of time, that every undecided stretch can
// have at once. What stops it from being larger is a chain of needs with no room to spare, so the
// times on that chain are pinned where they are. The next round does the same for what's left.
//
// This works in floats, so it only proposes. `positions.settle` makes sure that the needs are met.

import ./entries { Length }
import ./grid { Grid }

// Rounding errors are taken to be less than this share of the page.
const relative_tolerance = 1e-11

// A need, which grows with the scale if it's for a stretch. The `micros` of an entry, or of a
// stretch that's held at one height, is 0.
data Spring { from: Size, to: Size, height: F64, micros: F64, is_stretch: Bool }

// A distance that depends on the scale.
data Reach { fixed: F64, micros: F64 }

// Where one of the grid's times may still go. `reach` is working space for `largest_scale`.
data Window {
  top: F64,
  bottom: F64,
  is_pinned: Bool,
  reach: Reach = Reach { fixed: 0.0, micros: 0.0 },
}

// Returns a position for each time, so that the most squeezed stretch is squeezed as little as it
// can be, then the next, and so on. `held` has the heights of any idle stretches that don't grow,
// under the indexes of their starts. The page has to be tall enough for those and the grid's needs.
pub fn wishes(grid: Grid, page_height: Int, held: Map<Size, Length> = Map()) -> List<Int> {
  if grid.times.is_empty() { return [] }

  page = F64(page_height)
  tolerance = page * relative_tolerance
  var windows = List.filled(grid.times.size, Window { top: 0.0, bottom: page, is_pinned: false })
  windows[0].pin_at(0.0)
  windows[windows.size - 1].pin_at(page)

  var sections: List<List<Spring>> = [springs_of(grid, held)]
  while sections.pop() is some(section) {
    // No scale can be larger than a whole page for each microsecond.
    scale = largest_scale(section, edit windows, page)
    narrow(section, edit windows, scale)
    pin_narrowest(section, edit windows, tolerance)
    sections.append(split(section.filter(spring => spring.is_undecided(windows)), windows))
  }

  // The tolerance makes all halves round the same way, which keeps the distances between them.
  windows.map(
    window => (window.top + tolerance).round().to_int() else panic("a position isn't finite")
  )
}

fn springs_of(grid: Grid, held: Map<Size, Length>) -> List<Spring> {
  grid.needs.map(need => {
    is_stretch = need.entry is none
    if is_stretch and held.get(need.from) is some(height) {
      return Spring { from: need.from, to: need.to, height: F64(height), micros: 0.0, is_stretch }
    }

    duration = grid.times[need.to].micros() - grid.times[need.from].micros()
    micros = if is_stretch { F64(duration) } else { 0.0 }
    Spring { from: need.from, to: need.to, height: F64(need.height), micros, is_stretch }
  })
}

fn Spring.reach(self, scale: F64) -> Reach {
  if @micros * scale > @height {
    Reach { fixed: 0.0, micros: @micros }
  } else {
    Reach { fixed: @height, micros: 0.0 }
  }
}

// A stretch is undecided until both its ends are pinned. An entry is settled sooner: once one end
// is pinned, or its ends' windows are far enough apart, the windows alone give it its height.
fn Spring.is_undecided(self, windows: [Window]) -> Bool {
  from = windows[@from]
  to = windows[@to]
  if @is_stretch { return not (from.is_pinned and to.is_pinned) }
  not from.is_pinned and not to.is_pinned and to.top - from.bottom < @height
}

fn Reach.at(self, scale: F64) -> F64 { @fixed + @micros * scale }

fn Window.pin_at(edit self, position: F64) {
  @top = position
  @bottom = position
  @is_pinned = true
}

// This is Newton's method, from above. A pass follows the longest chains at one scale, and the next
// pass tries the scale at which the worst of them would just fit. It seldom takes more than a few.
fn largest_scale(section: [Spring], edit windows: [Window], limit: F64) -> F64 {
  var scale = limit
  loop {
    for spring in section {
      windows[spring.from].reach = Reach { fixed: windows[spring.from].top, micros: 0.0 }
      windows[spring.to].reach = Reach { fixed: windows[spring.to].top, micros: 0.0 }
    }

    var fitting = scale
    for spring in section {
      before = windows[spring.from].reach
      step = spring.reach(scale)
      reach = Reach { fixed: before.fixed + step.fixed, micros: before.micros + step.micros }
      edit to = windows[spring.to]
      if reach.micros > 0.0 {
        fitting = min(fitting, (to.bottom - reach.fixed) / reach.micros)
      }

      if not to.is_pinned and reach.at(scale) > to.reach.at(scale) { to.reach = reach }
    }

    if fitting >= scale { return scale }
    scale = fitting
  }
}

// Shrinks each window to the positions that leave every stretch at least this scale.
fn narrow(section: [Spring], edit windows: [Window], scale: F64) {
  for spring in section {
    top = windows[spring.from].top + spring.reach(scale).at(scale)
    edit to = windows[spring.to]
    if not to.is_pinned { to.top = max(to.top, top) }
  }

  for spring in reverse section {
    bottom = windows[spring.to].bottom - spring.reach(scale).at(scale)
    edit from = windows[spring.from]
    if not from.is_pinned { from.bottom = min(from.bottom, bottom) }
  }
}

// Pins the times whose windows have closed. Comparing with the narrowest, and not with 0, pins at
// least one whatever the rounding, so the rounds come to an end.
fn pin_narrowest(section: [Spring], edit windows: [Window], tolerance: F64) {
  var narrowest = F64.infinity()
  for spring in section {
    to = windows[spring.to]
    if not to.is_pinned { narrowest = min(narrowest, to.bottom - to.top) }
  }

  for spring in section {
    edit to = windows[spring.to]
    if not to.is_pinned and to.bottom - to.top <= max(narrowest, 0.0) + tolerance {
      to.pin_at(to.top)
    }
  }
}

// Cuts the springs at each pinned time that none of them crosses. The sections can't affect each
// other, so each later round only has to look at one.
fn split(springs: [Spring], windows: [Window]) -> List<List<Spring>> {
  var sections = List<List<Spring>>(), end = springs.size, first_time = windows.size
  for at, spring in reverse springs {
    first_time = min(first_time, spring.from)
    if at == 0 or (springs[at - 1].to <= first_time and windows[first_time].is_pinned) {
      sections.push(copy springs[at..end])
      end = at
    }
  }

  sections
}
