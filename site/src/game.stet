// The game in progress, and the moves that change it.
import ./choice
import ./dowsing { Hint, dowse }
import ./history { History, Position }
import ./levels
import ./narration
import ./progress { Standing }
import ./puzzle { Row }
import ./river { River }
import ./saves { saves }
import ./street { Street }

live saved = saves(on.outside_change: catch_up())
pub live progress = @saved.progress

pub var number: levels.Number = @progress.current
pub var street = @progress.street(@number)
pub var message: Text = narration.opening
pub var hint: Hint? = none

// The marked lot, where the next word goes, is the first empty one from here on.
var marked_from = 0

var history = History()

pub live place = levels.place(@number)
pub live river = River.under(@street)
pub live standing = Standing.of(@street)
pub live marked_lot = @street.next_empty(@marked_from)
pub live notebook = @saved.notes.notebook(@number, @street.puzzle)
pub live can_undo = @history.can_undo()

live position = Position {
  lots: @street.lots,
  marked_from: @marked_from,
  message: @message,
  hint: @hint,
}

live is_noted = @saved.notes.has_noted(@number, @street)

// Each move saves the whole street, so the one on the page must never fall behind the save.
tested claim @street.lots == @progress.street(@number).lots

// A win or a star that the page shows is on record, however the street came to be there.
tested claim Int(@progress.best(@number)) >= Int(@standing)

// A hint's lot is empty and marked for as long as the hint shows.
tested claim if @hint is some(given) { @marked_lot == given.lot }

// Each pair or river that the page shows is in the notebook, however it came to be there.
tested claim @is_noted

// Saved houses can win without a move, as when the game has learned a word since they were built.
task record_unsaved_win {
  run while Int(@standing) > Int(@progress.best(@number))

  @saved.record(@number, @street, @standing)
}

// A save from before there were notebooks has houses that no move has noted.
task note_saved_houses {
  run while not @is_noted

  @saved.note(@number, @street)
}

pub fn choose_word(word: Str) {
  var chosen = copy @street
  match choice.choose(edit chosen, word, @marked_from, @hint) {
    :built(lot) => make_move(after_building(chosen, lot))
    :cleared(lot) => make_move(after_clearing(chosen, lot))
    :crowded => @message = narration.crowded
  }
}

pub fn choose_lot(lot: Int) { make_move(after_clearing(without_house(lot), lot)) }

pub fn build(word: Str, lot: Int) {
  var built = copy @street
  built.build(word, lot)
  make_move(after_building(built, lot))
}

pub fn start_over() { make_move(starting_with(Street(@street.puzzle))) }

pub fn choose_river(row: Row) {
  make_move(starting_with(Street.built_as(@street.puzzle, row)))
}

// The first call clears a lot and gives away its hidden word, and a second builds the house.
pub fn ask_for_help() {
  if @hint is some(given) {
    choose_word(given.house)
  } else if dowse(@street) is some(found) {
    cleared = after_clearing(without_house(found.lot), found.lot)
    make_move(Position { ..cleared, message: narration.dowsed(found), hint: found })
  }
}

pub fn undo() {
  if sync() == :street_changed { return }
  show_and_save(@history.undo() else return)
}

// Opening a street isn't a move, and leaves nothing to undo.
pub fn visit(next: levels.Number) {
  @saved.sync()
  @number = next
  @street = @progress.street(next)
  @history = History()
  show_and_save(starting_with(@street))
}

// Takes up what other tabs have noted while this one was asleep.
pub fn refresh_notebook() { @saved.read_notes_again() }

fn starting_with(houses: Street) -> Position {
  Position { lots: houses.lots, marked_from: 0, message: narration.opening, hint: none }
}

fn after_building(built: Street, lot: Int) -> Position {
  Position { lots: built.lots, marked_from: lot, message: narration.built(built, lot), hint: none }
}

// The lot that's cleared is the one that's built on next.
fn after_clearing(cleared: Street, lot: Int) -> Position {
  Position { lots: cleared.lots, marked_from: lot, message: narration.cleared(lot), hint: none }
}

fn without_house(lot: Int) -> Street {
  var cleared = copy @street
  cleared.take_down(lot)
  cleared
}

fn make_move(after: Position) {
  if sync() == :street_changed { return }
  before = copy @position
  show_and_save(after)
  @history.record(before, @position)
}

fn show_and_save(shown: Position) {
  @street = Street.restored(@street.puzzle, shown.lots)
  @marked_from = shown.marked_from
  @message = shown.message
  @hint = shown.hint

  // The notes go first, so that a tab which hears of these houses has nothing to add.
  if not @is_noted { @saved.note(@number, @street) }
  @saved.record(@number, @street, @standing)
}

type Synced = street_unchanged | street_changed

// Brings a tab that was asleep up to date. If that changes the street, the player chose their move
// by houses that are no longer there, so it's dropped.
fn sync() -> Synced {
  seen = copy @street.lots
  @saved.sync()
  if @street.lots == seen { :street_unchanged } else { :street_changed }
}

// Takes up what another tab has built on this street.
fn catch_up() {
  latest = @progress.street(@number)
  if latest.lots == @street.lots { return }
  @street = latest
  @message = narration.changed_elsewhere
  @hint = none

  // Going back from here would skip the other tab's move, and erase it.
  @history = History()
}
