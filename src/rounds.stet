// The rotation of the folders that are polled. Each has one turn in a round, and they keep their
// order from one round to the next.
import ./tree { FolderId }

// A folder that stops being polled keeps its place until that comes up. So however often it
// switches between watching and polling, it's never sent to the back.
pub type Rounds {
  pub readonly polled: Set<FolderId> = Set(),
  pub readonly due: Set<FolderId> = Set(),       // still to come in this round, the next one last
  pub readonly upcoming: Set<FolderId> = Set(),  // in the next round, in order
  pub readonly number: Int = 0,
}
  // Every polled folder has a turn coming, in this round or the next.
  claim every id in @polled { @due.has(id) or @upcoming.has(id) }

pub fn Rounds.new() -> Rounds { Rounds {} }

// A newcomer waits for the next round, so that nothing can make this one longer.
pub fn Rounds.join(edit self, id: FolderId) {
  claim every other: FolderId {
    @polled.has(other) == (other == id or (old @polled).has(other))
  }

  claim identical(@due, old @due)

  @polled.add(id)
  if not @due.has(id) { @upcoming.add(id) }
}

pub fn Rounds.leave(edit self, id: FolderId) {
  claim every other: FolderId {
    @polled.has(other) == (other != id and (old @polled).has(other))
  }

  claim identical(@due, old @due)

  @polled.swap_remove(id)
}

pub fn Rounds.begin(edit self) {
  proved require @due.is_empty()

  // A round has every polled folder in it.
  claim every id in @polled { @due.has(id) }
  claim identical(@polled, old @polled)

  @due = Set.of(@upcoming.keys().reversed())
  @upcoming.clear()
  @number += 1
}

// Returns the folder whose turn it is, or none if the round is over.
pub fn Rounds.take_turn(edit self) -> FolderId? {
  // A folder has no second turn in the round.
  claim if result is some(id) { @polled.has(id) and (old @due).has(id) and not @due.has(id) }
  claim every id in @due { (old @due).has(id) }

  // No polled folder is passed over.
  claim every id in @polled {
    if (old @due).has(id) { @due.has(id) or result == id }
  }

  claim if result is none { @due.is_empty() } else { @due.size < old @due.size }
  claim identical(@polled, old @polled)

  while not @due.is_empty() {
    id = @due.key_at(@due.size - 1)
    @due.swap_remove(id)
    if @polled.has(id) {
      @upcoming.add(id)
      return id
    }
  }

  none
}
