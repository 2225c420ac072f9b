// The game in progress, and the moves that change it.
import ./choice
import ./dowsing { Hint, dowse }
import ./history { History, Position }
import ./levels
import ./narration
import ./progress { Standing }
import ./puzzle { Row }
import ./river { River }
import ./saves { saves }
import ./street { Street }

live saved = saves(on.outside_change: catch_up())
pub live progress = @saved.progress

pub var number: levels.Number = @progress.current
pub var street = @progress.street(@number)
pub var message: Text = narration.opening
pub var hint: Hint? = none

// The next word goes on the first empty lot from here on.
var cursor = 0

var history = History()

pub live place = levels.place(@number)
pub live river = River.under(@street)
pub live standing = Standing.of(@street)
pub live open_lot = @street.next_empty(@cursor)
pub live notebook = @saved.notes.notebook(@number, @street.puzzle)
pub live can_undo = @history.can_undo()
live position = Position { lots: @street.lots, cursor: @cursor, message: @message, hint: @hint }
live is_noted = @saved.notes.has_noted(@number, @street)

// Each move saves the whole street, so the one on the page must never fall behind the save.
tested claim @street.lots == @progress.street(@number).lots

// A win or a star that the page shows is on record, however the street came to be there.
tested claim Int(@progress.best(@number)) >= Int(@standing)

// A hint's lot is empty and marked for as long as the hint shows.
tested claim if @hint is some(given) { @open_lot == given.lot }

// Each pair or river that the page shows is in the notebook, however it came to be there.
tested claim @is_noted

// Saved houses can win without a move, as when the game has learned a word since they were built.
task record_unsaved_win {
  run while Int(@standing) > Int(@progress.best(@number))

  @saved.record(@number, @street, @standing)
}

// A save from before there were notebooks has houses that no move has noted.
task note_saved_houses {
  run while not @is_noted

  @saved.note(@number, @street)
}

pub fn choose_word(word: Str) {
  var chosen = copy @street
  match choice.choose(edit chosen, word, @cursor, @hint) {
    :built(lot) => make_move(chosen, lot, narration.built(chosen, lot))
    :cleared(lot) => make_move(chosen, lot, narration.cleared(lot))
    :crowded => @message = narration.crowded
  }
}

// Clears a lot, and makes it the one that's built on next.
pub fn choose_lot(lot: Int) { make_move(without_house(lot), lot, narration.cleared(lot)) }

pub fn build(word: Str, lot: Int) {
  var built = copy @street
  built.build(word, lot)
  make_move(built, lot, narration.built(built, lot))
}

pub fn start_over() { make_move(Street(@street.puzzle), 0, narration.opening) }

pub fn choose_river(row: Row) {
  make_move(Street.built_as(@street.puzzle, row), 0, narration.opening)
}

// Opening a street isn't a move, and leaves nothing to undo.
pub fn visit(next: levels.Number) {
  @saved.sync()
  @number = next
  @history = History()
  show_and_save(@progress.street(next), 0, narration.opening, none)
}

// The first call clears a lot and gives away its hidden word, and a second builds the house.
pub fn ask_for_help() {
  if @hint is some(given) {
    choose_word(given.house)
  } else if dowse(@street) is some(found) {
    make_move(without_house(found.lot), found.lot, narration.dowsed(found), offered: found)
  }
}

pub fn undo() {
  if was_out_of_date() { return }
  earlier = @history.undo() else return
  restored = Street.restored(@street.puzzle, earlier.lots)
  show_and_save(restored, earlier.cursor, earlier.message, earlier.hint)
}

// Takes up what other tabs have noted while this one was asleep.
pub fn refresh_notebook() { @saved.read_notes_again() }

fn without_house(lot: Int) -> Street {
  var cleared = copy @street
  cleared.take_down(lot)
  cleared
}

fn make_move(take built: Street, lot: Int, news: Str, offered: Hint? = none) {
  if was_out_of_date() { return }
  before = copy @position
  show_and_save(built, lot, news, offered)
  @history.record(before, @position)
}

// A tab that was asleep may have missed a save. A move on a street that's out of date is dropped,
// but it still saves whatever couldn't be saved before.
fn was_out_of_date() -> Bool {
  seen = copy @street.lots
  @saved.sync()
  @street.lots != seen
}

fn show_and_save(take built: Street, lot: Int, news: Str, offered: Hint?) {
  @street = built
  @cursor = lot
  @message = news
  @hint = offered

  // The notes go first, so that a tab which hears of these houses has nothing to add.
  if not @is_noted { @saved.note(@number, @street) }
  @saved.record(@number, @street, @standing)
}

// Takes up what another tab has built on this street.
fn catch_up() {
  latest = @progress.street(@number)
  if latest.lots == @street.lots { return }
  @street = latest
  @message = narration.changed_elsewhere
  @hint = none

  // Going back from here would skip the other tab's move, and erase it.
  @history = History()
}
