import unicode
import ./lookup
import ./sheet { Sheet }

pub view Help(on.close) {
  var query = ""

  <Sheet title="How to play" on.close={on.close()}>
    <p>
      "A lost river can flow only through words that hide across the walls between houses. "
      "Build one unbroken stream from the spring to the harbor."
    </p>
    <p class="example" role="img" aria-label="RAIN hides in EXTRA INK.">
      "EXT" <mark>"RA IN"</mark> "K"
    </p>
    <ul>
      <li>
        <b>"Build. "</b>
        "Choose a word to put it on the marked lot, or drag it to any lot. Choose a house to take "
        "it down, or an empty lot to build there next."
      </li>
      <li>
        <b>"Take it back. "</b>
        "Undo, Ctrl+Z or Cmd+Z takes back your moves one at a time, as far as when you opened the "
        "street. Your stars and notes stay."
      </li>
      <li>
        <b>"Hide a word. "</b>
        "It needs three or more letters in a row, with at least one from each house."
      </li>
      <li>
        <b>"Mind the cellars. "</b>
        "Some want an exact length. Some want a watery word, such as TIDE, DAMP, OTTER or RAFT."
      </li>
      <li>
        <b>"Dig deep. "</b>
        "The longest word that suits a cellar counts, and each of its letters deepens the river. "
        "Every tray has a complete street, and its deepest can start from the house you’re given."
      </li>
      <li>
        <b>"Keep notes. "</b>
        "Each street’s Notebook keeps every pair that you’ve built side by side. It’s a join if it "
        "would flood any of the street’s cellars, and otherwise a dead end. Your rivers are there "
        "too, and choosing one puts its houses back."
      </li>
      <li>
        <b>"Read the marks. "</b>
        "A word in the tray shows what your notes say of building it on the marked lot: “dry” if a "
        "pair that it would make leaves its cellar dry, and “floods” if each one floods its "
        "cellar. A word with no mark would have no neighbor there, or one that you haven’t tried."
      </li>
    </ul>
    <label>
      "Does the river know a word?"
      <input autocomplete="off" spellcheck="false" value={edit @query}/>
    </label>
    <p class="answer" role="status">{look_up(@query)}</p>
  </Sheet>
}

fn look_up(query: Str) -> Text {
  word = unicode.trim(query).lower_ascii()
  shown = word.upper_ascii()
  if word.is_empty() { return "It knows short, everyday words, but no names." }
  match lookup.judge(word) {
    :watery => "Yes, and {shown} is watery."
    :dry => "Yes, but {shown} isn’t watery."
    :unknown => "No, it doesn’t know {shown}."
    :needless => "No, but {shown} hides in no tray, so you’ll never need it."
  }
}
