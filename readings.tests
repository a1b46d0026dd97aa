// Ways for tests to read a layout.
import ./model
import ./timetable { Column, HourMark, Layout, Length }

// The top and bottom of each entry, by column.
pub fn edges(layout: Layout) -> List<(Int, Int)> {
  layout.rectangles.flat_map(boxes => boxes.map(box => (box.y, box.y + box.height)))
}

// Expects each start and end to be within `error` of its place in `exact`.
pub fn expect_edges(layout: Layout, columns: [Column], exact: [F64], error: F64) {
  times = model.times_in(columns)
  y = Map.of_pairs(List.filled_by(times.size, at => (times[at], exact[at])))
  for c, track in columns {
    for i, talk in track.entries {
      rectangle = layout.rectangles[c][i]
      expect (F64(rectangle.y) - y[talk.start]).abs() <= error
      expect (F64(rectangle.y + rectangle.height) - y[talk.end]).abs() <= error
    }
  }
}

// Each mark's hour, and the whole part of its position.
pub fn hours_and_rows(marks: [HourMark]) -> List<(Int, Int)> {
  marks.map(mark => (mark.time / 1h, mark.position.whole))
}
