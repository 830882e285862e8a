// Where the player's progress is kept. A tab hears of another's save a little late, so if two write
// one key at the same time, a write is lost. Links do open at the same time, and so a new courtyard
// is saved under a key of its own, which nothing but its removal takes away.
import json
import page
import storage
import ./play
import ./rules/courtyard { Courtyard }
import ./rules/design { Puzzle }
import ./rules/progress { Arrival, Original, Progress }
import ./rules/session { Session, Trail }

const arrival_prefix = "arrival/"

live saved = storage.slot("progress", Progress(), on.outside_change: hear_other_tabs())
live other_tabs = storage.watch(arrival_prefix, on.outside_change: hear_other_tabs())
var arrivals = stored_arrivals()

pub live progress = with_arrivals(@saved.value, @arrivals)

fn with_arrivals(take stored: Progress, arrived: [Arrival]) -> Progress {
  stored.receive(arrived)
  stored
}

fn stored_arrivals() -> List<Arrival> {
  keys = Storage.keys(:local).filter(key => key.starts_with(arrival_prefix))
  keys.filter_map(key => json.try_decode<Arrival>(try Storage.get(:local, key)))
}

fn key_of(arrival: Arrival) -> Text { "{arrival_prefix}{arrival.unique}" }

fn hear_other_tabs() {
  @arrivals = stored_arrivals()
  play.catch_up()
}

// A tab that was asleep hasn't heard what the others saved.
fn read_again() {
  @saved.read_again()
  @arrivals = stored_arrivals()
}

fn change<R: Owned>(make_change: pure fn(edit Progress) -> R) -> R {
  arrived = stored_arrivals()
  @arrivals = arrived
  @saved.change(it => {
    it.receive(arrived)
    make_change(edit it)
  })
}

// Tabs that add one design at once each give it an id. One is kept, and the rest lead to it.
pub fn find(id: Str) -> Courtyard? {
  arrival = @arrivals.first_where(it => it.proposed_id() == id) else return @progress.find(id)
  @progress.find(try @progress.id_given_to(arrival))
}

// A page opens on this. A courtyard that has been added or edited comes before the last that was
// played, and this tab's comes before another's.
pub fn current() -> Courtyard? {
  find(Storage.get(:session, "opened") else Storage.get(:local, "opened") else @progress.current)
}

fn set_opened(id: Str?) {
  _ = Storage.set(:session, "opened", id)
  _ = Storage.set(:local, "opened", id)
}

// Returns false if the game is out of date.
pub fn record(id: Str, session: Session, seen: Trail) -> Bool {
  is_kept = change(it => it.record(id, session, seen))
  if is_kept { set_opened(none) }
  is_kept
}

// Saves the puzzle over its original if that can be done, and otherwise adds it. Returns its id.
pub fn keep(puzzle: Puzzle, original: Original?) -> Text {
  id = match original {
    some(edited) if revise(edited, puzzle) => edited.id
    else => add(puzzle)
  }

  set_opened(id)
  id
}

fn add(puzzle: Puzzle) -> Text {
  read_again()
  if @progress.id_matching(puzzle.design) is some(known) { return known }

  // Keys are read in sorted order, and the count makes that the order of arrival.
  arrival = Arrival { unique: "{@progress.mine.size.zero_pad(6)}-{page.uuid()}", puzzle }
  if not Storage.set(:local, key_of(arrival), json.encode(arrival)) {
    // The slot keeps what it can't save for as long as the page is open, and says so.
    return change(it => it.add(puzzle, arrival.unique))
  }

  @arrivals.push(arrival)
  arrival.proposed_id()
}

fn revise(original: Original, puzzle: Puzzle) -> Bool {
  read_again()
  forget_copies_of(original.id)
  change(it => it.revise(original, puzzle))
}

// The keys go first, so that no other tab finds one of them alone and adds the courtyard again.
pub fn remove(id: Str) {
  read_again()
  forget_copies_of(id)
  for arrival in @arrivals {
    if arrival.proposed_id() == id { _ = Storage.set(:local, key_of(arrival), none) }
  }

  if Storage.get(:local, "opened") == id { _ = Storage.set(:local, "opened", "") }
  change(it => it.remove(id))
}

// Once a courtyard has changed or gone, a copy that arrived with it would count as a new one.
fn forget_copies_of(id: Str) {
  for arrival in @arrivals {
    if arrival.proposed_id() != id and @progress.id_given_to(arrival) == id {
      _ = Storage.set(:local, key_of(arrival), none)
    }
  }
}
