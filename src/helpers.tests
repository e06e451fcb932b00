// Marked rooms for the tests, from the text of a plan.
import ./extremes { Extremes }
import ./hexagon { Hexagon }
import ./marks { Marks }
import ./sheet

pub fn regular(side: Int) -> Hexagon { Hexagon { a: side, b: side, c: side } }

pub fn marks_of(room: Hexagon, text: Str) -> Marks { Marks.new(sheet.parse(room, text)) }

pub fn extremes_of(room: Hexagon, text: Str) -> Extremes { Extremes.of(marks_of(room, text)) }
