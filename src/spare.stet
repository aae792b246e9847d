// A Map keeps the room of the entries that leave it, so its memory would follow its history.
must not panic

// How many entries have left a map since it last gave back its spare room.
pub type Spare { entries: Size = 0 }

pub fn Spare.new() -> Spare { Spare {} }

// Call this after each removal. Shrinking copies the map, so it waits until more entries have left
// than remain.
pub fn Spare.note_removal<K: Key + Copy, V: Copy>(edit self, edit map: Map<K, V>) {
  claim identical(map.entry_list(), (old map).entry_list())

  if @entries < map.size {
    @entries += 1
  } else {
    map.shrink_to_fit()
    @entries = 0
  }
}
