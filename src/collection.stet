// A game's objects, in an array, a table of pointers or a linked list, read as one row each.
must not panic

import ./memory { address_count }
import ./query { Chain, Query }
import ./shape { Shape }

const max_rows = 1024
const max_fields = 16

pub type Distance = Int where 0 <= it < address_count
pub type RowLimit = Int where 1 <= it <= max_rows

pub data Field { shape: Shape, offset: Distance }
pub type Fields = List<Field> where 1 <= it.size <= max_fields

// Where the game keeps the number of its objects.
pub type Count = Query where it.shape.is_one_unsigned_number()

pub type Layout = array(Count?) | table(Count?) | list

pub data Collection {
  layout: Layout,
  chain: Chain,
  step: Distance,
  limit: RowLimit,
  fields: Fields,
}
