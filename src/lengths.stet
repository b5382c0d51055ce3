// The sizes of type and the widths of boxes.

pub type Hundredths = Decimal(2)

// In any unit, such as points or pixels. The limit keeps the arithmetic exact.
pub type Length = Hundredths where 0 < it <= 1_000_000

pub fn parse_length(text: Str) -> Length? { Length.of(try Hundredths.read(text)) }
