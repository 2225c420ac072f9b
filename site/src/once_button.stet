// A button that changes the street also changes what's under the pointer, so the second half of a
// double click would take back the first, or press something else. This one counts it once.
pub view OnceButton(children: view(), on.choose, ...button) {
  <button on.click={if event.click_count != 2 { on.choose() }} ...>
    children()
  </button>
}
