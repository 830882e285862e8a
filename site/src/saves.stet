// What the browser keeps of the player's progress, which is under three kinds of key.
//
// - "progress" has a whole Progress. A move, an edit or a removal writes all of it again.
// - "arrival/…" has one courtyard as it was added. A tab hears of another's save a little late, so
//   if two write one key at the same time, a write is lost. Links do open at the same time, so each
//   new courtyard has a key of its own, which nothing but its removal takes away.
// - "opened" says which courtyard a page opens on, as `courtyard_to_open` explains.
import json
import page
import storage
import ./rules/atlas
import ./rules/courtyard { Courtyard }
import ./rules/design { Puzzle }
import ./rules/progress { Arrival, Original, Progress, Revision }
import ./rules/session { Session, Trail }

const arrival_prefix = "arrival/"
const opened_key = "opened"

live saved = storage.slot("progress", Progress(), on.outside_change: hear_other_tabs())
live other_tabs = storage.watch(arrival_prefix, on.outside_change: hear_other_tabs())
var arrivals = stored_arrivals()

// This goes up whenever this tab learns that another has saved something.
pub var changes_heard = 0

pub live progress = with_arrivals(@saved.value, @arrivals)

// Whatever reads or changes what's saved sees it through this, and so with every courtyard listed.
fn with_arrivals(take stored: Progress, arrived: [Arrival]) -> Progress {
  stored.receive(arrived)
  stored
}

fn stored_arrivals() -> List<Arrival> {
  keys = Storage.keys(:local).filter(key => key.starts_with(arrival_prefix))
  keys.filter_map(key => json.try_decode<Arrival>(try Storage.get(:local, key)))
}

fn key_of(arrival: Arrival) -> Text { "{arrival_prefix}{arrival.unique}" }

fn hear_other_tabs() {
  @arrivals = stored_arrivals()
  @changes_heard += 1
}

// A tab that was asleep hasn't heard what the others saved.
fn read_again() {
  @saved.read_again()
  @arrivals = stored_arrivals()
}

// This starts from the newest save, which may be one that `progress` hasn't heard of.
fn change<R: Owned>(make_change: pure fn(edit Progress) -> R) -> R {
  arrived = stored_arrivals()
  @arrivals = arrived
  @saved.change(it => {
    it = with_arrivals(it, arrived)
    make_change(edit it)
  })
}

// Tabs that add one design at once each give it an id. One is kept, and the rest lead to it.
pub fn find(id: Str) -> Courtyard? {
  arrival = @arrivals.first_where(it => it.proposed_id() == id) else return @progress.find(id)
  @progress.find(try @progress.id_given_to(arrival))
}

// A page opens on the courtyard that's named by the first of these that's set.
//
// 1. This tab's own "opened", so that a tab keeps to its new link through a reload.
// 2. The "opened" that all tabs share. Adding a courtyard mustn't write "progress", so it sets
//    this.
// 3. `Progress.current`, which is the last that was visited or played.
pub fn courtyard_to_open() -> Courtyard {
  id = Storage.get(:session, opened_key) else Storage.get(:local, opened_key) else @progress.current
  find(id) else atlas.garden_gate
}

// With none, `Progress.current` decides again.
pub fn set_opened(id: Str?) {
  _ = Storage.set(:session, opened_key, id)
  _ = Storage.set(:local, opened_key, id)
}

// A new tab should open on Garden Gate, where this one is going. With none, it would open on the
// last that was played, so this writes "", which is no courtyard's id.
fn forget_opened(removed_id: Str) {
  if Storage.get(:local, opened_key) == removed_id { _ = Storage.set(:local, opened_key, "") }
}

// Returns false if the game is out of date.
pub fn record(id: Str, session: Session, seen: Trail) -> Bool {
  is_kept = change(it => it.record(id, session, seen))
  if is_kept { set_opened(none) }
  is_kept
}

// Adds a courtyard, unless the player has one that matches it, and returns its id.
pub fn add(puzzle: Puzzle) -> Text {
  read_again()
  if @progress.id_matching(puzzle.design) is some(known) { return known }

  // Keys are read in sorted order, and the count makes that the order of arrival.
  arrival = Arrival { unique: "{@progress.mine.size.zero_pad(6)}-{page.uuid()}", puzzle }
  if not Storage.set(:local, key_of(arrival), json.encode(arrival)) {
    // The slot keeps what it can't save for as long as the page is open, and says so.
    return change(it => it.add(puzzle, arrival.unique))
  }

  @arrivals.push(arrival)
  arrival.proposed_id()
}

pub fn revise(original: Original, puzzle: Puzzle) -> Revision {
  read_again()
  forget_copies_of(original.id)
  change(it => it.revise(original, puzzle))
}

// The keys go first, so that no other tab finds one of them alone and adds the courtyard again.
pub fn remove(id: Str) {
  read_again()
  forget_copies_of(id)
  for arrival in @arrivals {
    if arrival.proposed_id() == id { _ = Storage.set(:local, key_of(arrival), none) }
  }

  forget_opened(id)
  change(it => it.remove(id))
}

// Once a courtyard has changed or gone, a copy that arrived with it would count as a new one.
fn forget_copies_of(id: Str) {
  for arrival in @arrivals {
    if arrival.proposed_id() != id and @progress.id_given_to(arrival) == id {
      _ = Storage.set(:local, key_of(arrival), none)
    }
  }
}
