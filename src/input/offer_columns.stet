// The columns that a table of offers may have.

// A ceiling is an amount that may not be zero, and that's unlimited if it's empty.
pub type Content = words | amount | ceiling

// If several required columns are missing, the first here is the one that's reported.
pub table Column    | is_required: Bool | content: Content {
  offer             | true              | :words
  layer             | true              | :words
  premium           | true              | :amount
  deductible        | true              | :amount
  limit             | true              | :ceiling
  yearly_cap        | true              | :ceiling
  drops_down        | false             | :words
  deductible_cap    | false             | :ceiling
  yearly_deductible | false             | :amount
}

pub fn required() -> List<Text> {
  Column.all.filter(column => column.is_required).map(column => column.name)
}

pub fn optional() -> List<Text> {
  Column.all.filter(column => not column.is_required).map(column => column.name)
}

pub fn holds_amounts(name: Str) -> Bool {
  Column.from_name(name) is some(column) and column.content != :words
}

pub fn holds_ceilings(name: Str) -> Bool {
  Column.from_name(name) is some(column) and column.content == :ceiling
}
