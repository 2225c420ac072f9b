// Most clicks here change what's under the pointer, so the second half of a double click would
// undo the first or press something else.
pub fn is_single(event: PointerEvent) -> Bool { event.click_count != 2 }
