// A run of whole numbers, such as the positions, lengths or ranks that something can have.

// Both ends are included, so a span of one number has a width of 0.
pub data Span { low: Int, high: Int }

pub fn Span.width(self) -> Int { @high - @low }

pub fn Span.is_empty(self) -> Bool {
  claim result == not @has(@low)

  @low > @high
}

pub spec fn Span.has(self, value: Int) -> Bool { @low <= value <= @high }

pub fn Span.overlaps(self, other: Span) -> Bool { @low <= other.high and other.low <= @high }

pub fn Span.shifted(self, amount: Int) -> Span { Span { low: @low + amount, high: @high + amount } }
