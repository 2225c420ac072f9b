// The game's two saves: one of houses and results, and one of notebooks.
import storage
import ./failed_saves { SaveFormat, retrying }
import ./levels { Number }
import ./notes { Notes, merge_notes }
import ./progress { Progress, Standing, merge_progress }
import ./salvage { read_notes, read_save }
import ./street { Street }

const progress_key = "progress"

const progress_format = SaveFormat<Progress> {
  key: progress_key,
  read: read_save,
  merge: merge_progress,
}

const notes_key = "notebooks"
const notes_format = SaveFormat<Notes> { key: notes_key, read: read_notes, merge: merge_notes }

// `on.outside_change` runs when `progress` has taken up another tab's save.
pub helper saves(on.outside_change) {
  // `retrying` can't make its own slot. Stet checks that players' saves will still be found only if
  // `storage.slot` is given its key as a constant.
  live progress_slot = storage.slot(
    progress_key,
    Progress(),
    from_text: progress_format.read,
    on.outside_change: on.outside_change(),
  )

  live notes_slot = storage.slot(notes_key, Notes(), from_text: notes_format.read)

  live progress_save = retrying(@progress_slot, progress_format, on.merge: on.outside_change())
  live notes_save = retrying(@notes_slot, notes_format)

  pub live progress = @progress_save.value
  pub live notes = @notes_save.value

  // Takes up what other tabs saved while this one slept, and saves what couldn't be saved before.
  pub fn sync() {
    @notes_save.read_again()
    @progress_save.read_again()
    @notes_save.retry()
    @progress_save.retry()
  }

  pub fn read_notes_again() { @notes_save.read_again() }

  pub fn note(number: Number, street: Street) { @notes_save.change(it => it.note(number, street)) }

  pub fn record(number: Number, street: Street, standing: Standing) {
    @progress_save.change(it => it.record_current_street(number, street.lots, standing))
  }
}
