// A run of a script's or a transcript's words, which ends before the one at `to`.
pub data Span { from: Size, to: Size } where from <= to

pub fn Span.size(self) -> Size { @to - @from }
