// Runs of words, by their positions in a text.

// The words from `start` up to, but not including, `end`.
pub data Span { start: Size, end: Size } where start < end

// The words at `from` in one text take the place of those at `into` in another.
pub data Graft { into: Span, from: Span }

pub fn one_word(at: Size) -> Span { Span { start: at, end: at + 1 } }
pub fn Span.longer(self) -> Span { Span { ..self, end: @end + 1 } }

pub fn Span.last_words(self, count: Int) -> Span {
  Span { ..self, start: max(@start, @end - count) }
}

pub fn Span.moved(self, offset: Size) -> Span {
  Span { start: @start + offset, end: @end + offset }
}

pub fn Span.size(self) -> Int { @end - @start }
pub fn Span.has(self, at: Int) -> Bool { @start <= at < @end }
