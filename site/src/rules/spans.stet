// A stretch of a description, in bytes, from `start` up to but not including `end`.
pub data Span { start: Size, end: Size }

pub fn Span.overlaps(self, other: Span) -> Bool { @start < other.end and other.start < @end }

pub fn Span.covers(self, other: Span) -> Bool { @start <= other.start and other.end <= @end }

pub fn Span.through(self, last: Span) -> Span { Span { start: @start, end: last.end } }
