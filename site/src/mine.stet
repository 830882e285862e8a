// How the player comes by courtyards of their own, and edits, shares and removes them.
import browser
import router
import worker
import widgets/dialog
import ./current
import ./hints
import ./notices
import ./play
import ./rules/design { Design, Puzzle }
import ./rules/link { Query, query_for }
import ./rules/progress { Original }
import ./saves
import ./searches { find_par, find_surprise }
import ./views/words

pub type Verdict = opened | too_hard | not_searched

// Opens a design that has no faults, which may be an edit of `original`. It waits for a search,
// unless one of the player's courtyards has the same walls, start and fountains.
pub fn adopt(design: Design, original: Original? = none) -> Verdict {
  if saves.progress.id_matching(design) is some(id) {
    keep(Puzzle { design, route: saves.progress.mine[id].route }, original)
    return :opened
  }

  answer = await worker.run(() => find_par(design)) else {
    notices.say_search_failed()
    return :not_searched
  }

  keep(answer else return :too_hard, original)
  :opened
}

fn keep(puzzle: Puzzle, original: Original?) {
  if original is some(edited) { keep_edit(edited, puzzle) } else { show(saves.add(puzzle)) }
}

// An edit that can't be saved over its courtyard is added, as a new design would be. That still
// leads to its own courtyard if another tab has just made the same edit.
fn keep_edit(original: Original, puzzle: Puzzle) {
  dropped = saves.progress.result_dropped_by(original, puzzle)
  revision = saves.revise(original, puzzle)
  id = if revision == :saved { original.id } else { saves.add(puzzle) }
  show(id)
  if revision == :duplicate {
    notices.say(words.about_duplicate(original.design, current.courtyard))
  } else if id == original.id and dropped is some(best) {
    notices.say(words.about_dropped_result(best, puzzle.par()))
  }
}

// Shows a courtyard that has just been added or edited, and has a page open on it too.
fn show(id: Str) {
  saves.set_opened(id)
  play.catch_up()
  if id == current.courtyard.id { return }
  stop_searching()
  play.open(id)
}

// The page's address, with no query or fragment.
fn bare_address() -> Href { Href.on_this_site(router.url.cut('#').0.cut('?').0) else "/" }

task read_link {
  query = Query {
    walls: router.query("walls"),
    start: router.query("start"),
    fountains: router.query("fountains"),
    name: router.query("name"),
  }

  if query == Query {} { return }
  router.replace(bare_address())
  design = query.design() catch flaw {
    refuse_link(words.about_malformed(flaw))
    return
  }

  if design.faults().first() is some(fault) {
    refuse_link(words.about_fault(fault))
  } else {
    open_link(design)
  }
}

fn refuse_link(reason: Str) { notices.say_problem("That link can't be opened. {reason}") }

action open_link(design: Design) {
  restart if running

  if await adopt(design) == :too_hard { refuse_link(words.too_hard) }
}

pub action surprise_me() {
  skip if running

  open_link.stop()
  (seed, owned) = (Random.below(1_000_000_000), saves.progress.mine.values().map(it => it.design))
  match await worker.run(() => find_surprise(seed, owned)) {
    some(puzzle) => keep(puzzle, none)
    none => notices.say_search_failed()
  }
}

pub live is_opening_link = open_link.running
pub live is_making_surprise = surprise_me.running
pub live is_searching = @is_opening_link or @is_making_surprise or hints.is_seeking

pub fn stop_searching() {
  open_link.stop()
  surprise_me.stop()
  hints.stop_seeking()
}

pub fn link_to(design: Design) -> Text { "{window.origin}{bare_address()}?{query_for(design)}" }

pub action ask_to_remove(id: Text, design: Design) {
  skip if running

  is_sure = await dialog.confirm(
    "Remove {design.title()}?",
    detail: "Its game and its best result will be deleted too.",
    accept: "Remove",
    is_destructive: true,
  )

  if not is_sure { return }
  saves.remove(id)
  play.catch_up()
}
