// The game in progress, and the moves that change it.
import storage
import ./dowsing { Hint, dowse }
import ./levels
import ./narration
import ./progress { Progress, Standing }
import ./river { River }
import ./salvage { read_save }
import ./street { Street }

live saved = storage.slot("progress", Progress(), from_text: read_save)
pub live progress = @saved.value

pub var number: levels.Number = @progress.current
pub var street = @progress.street(@number)
pub var message: Text = narration.opening
pub var hint: Hint? = none

// The next word goes on the first empty lot from here on.
var cursor = 0

pub live place = levels.place(@number)
pub live river = River.under(@street)
pub live standing = Standing.of(@street)
pub live open_lot = @street.next_empty(@cursor)

// Each move saves the whole street, so the one on the page must never fall behind the save.
tested claim @street.lots == @progress.street(@number).lots

// Builds a word of the tray on the open lot, or takes it back if it's built already.
pub fn choose_word(word: Str) {
  if @street.lot_of(word) is some(lot) {
    choose_lot(lot)
  } else if @open_lot is some(lot) {
    build(word, lot)
  } else {
    @message = narration.crowded
  }
}

// Clears a lot, and makes it the one that's built on next.
pub fn choose_lot(lot: Int) {
  @street.take_down(lot)
  finish_move(lot, narration.cleared(lot))
}

pub fn build(word: Str, lot: Int) {
  @street.build(word, lot)
  finish_move(lot, narration.built(@street, lot))
}

pub fn start_over() {
  @street = Street(@street.puzzle)
  finish_move(0, narration.opening)
}

pub fn visit(next: levels.Number) {
  @number = next
  @street = @progress.street(next)
  finish_move(0, narration.opening)
}

// The first call clears a lot and gives away its hidden word, and a second builds the house.
pub fn ask_for_help() {
  if @hint is some(given) {
    build(given.house, given.lot)
  } else if dowse(@street) is some(found) {
    @street.take_down(found.lot)
    finish_move(found.lot, narration.dowsed(found))
    @hint = found
  }
}

fn finish_move(lot: Int, news: Str) {
  @cursor = lot
  @message = news
  @hint = none
  save(@number, @street, @standing)
}

fn save(current: levels.Number, built: Street, earned: Standing) {
  @saved.change(it => it.record(current, built.lots, earned))
}
