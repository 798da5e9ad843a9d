// A run of words, by their positions in the word list or in the copy.

// The words in `from..to`.
pub data Span { from: Size, to: Size } where from <= to

pub fn Span.single(at: Size) -> Span { Span { from: at, to: at + 1 } }

pub fn Span.count(self) -> Size { @to - @from }

pub fn Span.positions(self) -> List<Size> { List.filled_by(@count(), offset => @from + offset) }

// The span's part of a list that has an item for each word.
pub fn Span.slice<T>(self, items: [T]) -> [T] {
  from items

  items[@from..@to]
}
