// A stretch of the line, in bytes, from `start` up to but not including `end`.
pub data Span { start: Size, end: Size }

// Returns this stretch of `line`, which has to be the line that the span came from.
pub fn Span.of(self, line: Str) -> Str {
  require line.slice(@start, @end) is not none

  line[@start..@end]
}

pub fn Span.overlaps(self, other: Span) -> Bool { max(@start, other.start) < min(@end, other.end) }
pub fn Span.contains(self, other: Span) -> Bool { @start <= other.start and other.end <= @end }

pub fn Span.shared_with(self, other: Span) -> Span? {
  if not @overlaps(other) { return none }
  Span { start: max(@start, other.start), end: min(@end, other.end) }
}

pub spec fn Span.has(self, at: Int) -> Bool { @start <= at < @end }
