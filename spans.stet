// A range of the bytes or the letters of a text.
pub data Span { start: Size, end: Size }
