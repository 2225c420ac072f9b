// Keeps what couldn't be saved until there's room, while other tabs go on saving.
import json { Json }
import storage

// Where a save is kept, and how it's read. `merge` is given this tab's value, the save that it was
// made from, and the save that's there now.
pub data SaveFormat<T> { key: Text, read: fn(Str) -> T?, merge: fn(T, T?, T) -> T }

// What a tab couldn't save, and the save that it was made from, if there was one.
data Unsaved<T> { ours: T, base: T? }

// Wraps a slot, which after a failed save neither hears other tabs nor saves over them.
pub helper retrying<T: Json + Equal + Copy + Owned>(
  slot: storage.slot<T>,
  format: SaveFormat<T>,
  on.merge,
) {
  var unsaved: Unsaved<T>? = none
  live other_tabs = storage.watch(format.key, on.outside_change: merge_latest())

  pub live value = if @unsaved is some(unsaved) { unsaved.ours } else { slot.value }

  pub fn read_again() {
    slot.read_again()
    merge_latest()
  }

  pub fn change(make_change: pure fn(edit T)) {
    if edit @unsaved is some(unsaved) {
      make_change(edit unsaved.ours)
      retry()
    } else {
      slot.change(make_change)
      if slot.has_failed { @unsaved = Unsaved { ours: slot.value, base: stored() } }
    }
  }

  // Saves whatever couldn't be saved before, if there's room now.
  pub fn retry() {
    merge_latest()
    slot.set(@unsaved?.ours else return)
    if not slot.has_failed { @unsaved = none }
  }

  // This doesn't save, since every tab hears of a change at once, and they'd write over each other.
  fn merge_latest() {
    Unsaved { ours, base } = @unsaved else return
    latest = stored() else return
    if base == latest { return }
    @unsaved = Unsaved { ours: format.merge(ours, base, latest), base: latest }
    on.merge()
  }

  fn stored() -> T? { format.read(try Storage.get(:local, format.key)) }
}
