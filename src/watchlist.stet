// One tool's watches. A watch is only walked again when a byte that it depends on has changed.
must not panic

import ./diff { Diff }
import ./memory { Snapshot, address_count }
import ./readers { Readers, reaches }
import ./reading { Reading }
import ./report { Report }
import ./spare { Spare }
import ./topic { Topic, only_one_reading_is_fresh, walk_still_holds }
import ./walk { Walk }

// These bound the work that one tool can add to a frame.
const max_watches = 1024
const max_watched_bytes = address_count

pub type Refusal = name_taken | no_such_watch | too_many_watches | too_many_bytes

// A report on each watch that a frame changed, by name.
pub type Changes = Map<Text, Report>

// The walk's reading is the last one that was reported.
pub data Watch { topic: Topic, walk: Walk }

pub type Watchlist { pub readonly watches: Map<Text, Watch>, readers: Readers, spare: Spare }
  // The index lists a watch under exactly the pages that it depends on.
  claim every page: Int, position: Int {
    @readers.has(page, position)
      == (0 <= position < @watches.size and reaches(@watches.value_at(position).walk.spans, page))
  }
  claim @watches.size <= max_watches
  claim bytes_watched(SpecMap.of(@watches)) <= max_watched_bytes

pub fn Watchlist.new() -> Watchlist {
  Watchlist { watches: Map(), readers: Readers(), spare: Spare() }
}

// Returns the new watch's first reading.
pub fn Watchlist.add(edit self, name: Str, take topic: Topic, memory: Snapshot) -> Reading
    fails Refusal {
  claim if (old self).is_current(memory) { @is_current(memory) }
  claim if succeeds { topic.is_fresh(memory, result) }
  claim if succeeds {
    @watches.get(name) is some(watch) and watch.topic == topic and watch.walk.reading == result
  }

  claim @only_watch_differs(old self, name)
  claim if fails { identical(self, old self) }
  claim if (old self).reason_to_refuse(name, topic) is some(reason) {
    fails Refusal(given) and given == reason
  } else {
    succeeds
  }

  if @refusal(name, topic) is some(refusal) { fail refusal }
  walk = topic.walk(memory)
  @readers.add(@watches.size, walk.spans)
  @watches[name] = Watch { topic, walk }
  walk.reading
}

fn Watchlist.refusal(self, name: Str, topic: Topic) -> Refusal? {
  claim result == @reason_to_refuse(name, topic)

  if @watches.has(name) { return :name_taken }
  if @watches.size >= max_watches { return :too_many_watches }
  var bytes = topic.byte_count()
  if bytes > max_watched_bytes { return :too_many_bytes }
  for _, watch in @watches {
    invariant bytes <= max_watched_bytes
    invariant bytes + bytes_watched(_rest)
      == value_size(topic) + bytes_watched(SpecMap.of(@watches))

    bytes += watch.topic.byte_count()
    if bytes > max_watched_bytes { return :too_many_bytes }
  }

  none
}

pub fn Watchlist.remove(edit self, name: Str) fails Refusal {
  claim if (old @watches).has(name) { succeeds } else { fails :no_such_watch }
  claim not @watches.has(name)
  claim @only_watch_differs(old self, name)

  position = @watches.position(name) else fail Refusal.no_such_watch
  @readers.remove(position, @watches.value_at(position).walk.spans)

  // The last watch moves into the gap.
  last = @watches.size - 1
  if position != last {
    @readers.remove(last, @watches.value_at(last).walk.spans)
    @readers.add(position, @watches.value_at(last).walk.spans)
  }

  @watches.swap_remove(name)
  @spare.note_removal(edit @watches)
}

// Brings every watch from the end of one frame to the end of the next.
pub fn Watchlist.advance(edit self, diff: Diff) -> Changes {
  proved require @is_current(diff.before)
  claim @is_current(diff.after)
  claim @differs_by(old self, result)

  var changes = Changes()
  suspects = @readers.of_pages(diff.changed_pages)
  prove every position in 0..@watches.size {
    suspects.has(position) or @watches.value_at(position).is_current(diff.after)
  } by {
    if not suspects.has(position) { unreached_watch_holds(@watches.value_at(position), diff) }
  }

  for at, position in suspects {
    invariant @differs_by(old self, changes)
    invariant @has_names_of(old self)
    invariant every other in 0..@watches.size {
      if suspects[at..].has(other) {
        @watches.value_at(other) == (old @watches).value_at(other)
      } else {
        @watches.value_at(other).is_current(diff.after)
      }
    }

    if @rewire(position, diff) is some(report) { changes[@watches.key_at(position)] = report }
  }

  changes.shrink_to_fit()  // An outbox doesn't count spare room.
  changes
}

// Walks a watch again if the diff touches it. Returns a report if its reading has changed.
fn Watchlist.rewire(edit self, position: Size, diff: Diff) -> Report? {
  proved require position < @watches.size and @watches.value_at(position).is_current(diff.before)
  claim @has_names_of(old self) and @watches.value_at(position).is_current(diff.after)
  claim is_change((old @watches).value_at(position), @watches.value_at(position), result)
  claim every other in 0..@watches.size {
    other == position or @watches.value_at(other) == (old @watches).value_at(other)
  }

  edit watch = @watches.value_at(position)
  if not diff.touches(watch.walk.spans) {
    proof walk_still_holds(watch.topic, watch.walk, diff.before, diff.after)
    return none
  }

  previous = replace(edit watch.walk, watch.topic.walk(diff.after))
  if watch.walk.spans != previous.spans {
    @readers.remove(position, previous.spans)
    @readers.add(position, watch.walk.spans)
  }

  if watch.walk.reading == previous.reading { return none }
  Report.between(previous.reading, watch.walk.reading)
}

// README.md's limits, in its own numbers. This checks `refusal`, so the two mustn't be merged.
pub spec fn Watchlist.reason_to_refuse(self, name: Str, topic: Topic) -> Refusal? {
  if @watches.has(name) { return :name_taken }
  if @watches.size + 1 > 1024 { return :too_many_watches }
  if bytes_watched(SpecMap.of(@watches)) + value_size(topic) > 64 * 1024 { return :too_many_bytes }
  none
}

spec fn bytes_watched(watches: SpecMap<Text, Watch>) -> Int {
  watches.entry_list().sum(entry => value_size(entry.value.topic))
}

spec fn value_size(topic: Topic) -> Int {
  match topic {
    :plain(value) => value.shape.count * value.shape.word_size
    :collection(objects) => {
      objects.limit * (2 + objects.fields.sum(field => field.shape.count * field.shape.word_size))
    }
  }
}

pub spec fn Watchlist.only_watch_differs(self, before: Watchlist, name: Str) -> Bool {
  every other: Text {
    other == name or @watches.get(other) == before.watches.get(other)
  }
}

spec fn Watchlist.has_names_of(self, before: Watchlist) -> Bool {
  @watches.size == before.watches.size and every position in 0..@watches.size {
    @watches.key_at(position) == before.watches.key_at(position)
  }
}

// Every watch holds what a fresh walk would find, and knows all the bytes that this depends on.
pub spec fn Watchlist.is_current(self, memory: Snapshot) -> Bool {
  every _, watch in @watches { watch.is_current(memory) }
}

spec fn Watch.is_current(self, memory: Snapshot) -> Bool {
  @topic.is_fresh(memory, @walk.reading) and @topic.depends_only_on(memory, @walk)
}

// The watches are the same ones as before, and `changes` has exactly the readings that differ.
pub spec fn Watchlist.differs_by(self, before: Watchlist, changes: Changes) -> Bool {
  every name: Text {
    is_change(before.watches.get(name), @watches.get(name), changes.get(name))
  }
}

spec fn is_change(before: Watch?, after: Watch?, change: Report?) -> Bool {
  was = before else return after is none and change is none
  now = after else return false
  now.topic == was.topic
    and if now.walk.reading == was.walk.reading {
      change is none
    } else {
      change is some(report) and report.leads(was.walk.reading, now.walk.reading)
    }
}

proof fn unreached_watch_holds(watch: Watch, diff: Diff) {
  require watch.is_current(diff.before)
  require every page in diff.changed_pages { not reaches(watch.walk.spans, page) }
  claim watch.is_current(diff.after)

  walk_still_holds(watch.topic, watch.walk, diff.before, diff.after)
}

// What the claims of `advance` mean for a subscriber, in terms of the game's memory alone.
pub proof fn reports_are_true_and_new(
  was: Watchlist,
  now: Watchlist,
  diff: Diff,
  changes: Changes,
  name: Text,
) {
  require was.is_current(diff.before), now.is_current(diff.after), now.differs_by(was, changes)
  require was.watches.has(name)

  spec topic = was.watches[name].topic

  // A report is true now, and wasn't a frame ago. So a chain that stays broken isn't reported
  // again.
  claim if changes.get(name) is some(report) {
    reading = now.watches[name].walk.reading
    report.leads(was.watches[name].walk.reading, reading)
      and topic.is_fresh(diff.after, reading)
      and not topic.is_fresh(diff.before, reading)
  }

  // Silence means that what the tool was last told is still true.
  claim changes.has(name) or topic.is_fresh(diff.after, was.watches[name].walk.reading)

  only_one_reading_is_fresh(
    topic,
    diff.before,
    was.watches[name].walk.reading,
    now.watches[name].walk.reading,
  )
}
