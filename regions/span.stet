// A run of whole numbers, such as the positions, lengths or ranks that something can have.

// Both ends are included.
pub data Span { low: Int, high: Int }

pub fn Span.width(self) -> Int { @high - @low }

pub spec fn Span.has(self, value: Int) -> Bool { @low <= value <= @high }

pub fn Span.overlaps(self, other: Span) -> Bool { @low <= other.high and other.low <= @high }

pub fn Span.shifted(self, amount: Int) -> Span { Span { low: @low + amount, high: @high + amount } }
