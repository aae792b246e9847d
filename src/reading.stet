// What a watch finds in memory.
must not panic

pub type Reading = value(List<Int>) | rows(rows: List<Row>, ending: Ending) | broken

// The numbers in one object's fields, or none if the row is broken.
pub type Row = List<Int>?

// Why a collection has no more rows.
pub type Ending = all | more | loop | broken
