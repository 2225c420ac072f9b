import test_tabs { css, open_tab }
import ./lexicon

test "the help says which words the river knows" with test_tabs {
  tab = open_tab("/")
  tab.click("How to play")
  (typed, answer) = each(
    (" Rain ", "Yes, and RAIN is watery."),
    ("\u{a0}rain\u{3000}", "Yes, and RAIN is watery."),
    ("train", "Yes, but TRAIN isn’t watery."),
    ("trai", "No, it doesn’t know TRAI."),
    ("kingdom", "Yes, but KINGDOM isn’t watery."),
    ("kingdo", "No, it doesn’t know KINGDO."),
  )
  tab.type("Does the river know a word?", typed)
  expect tab.texts(css(".answer")) == [answer]
  tab.press("escape")
  expect tab.count(css(".answer")) == 0
}

test "the help says when a word that it doesn't know can never come up" with test_tabs {
  tab = open_tab("/")
  tab.click("How to play")
  (typed, answer) = each(
    ("street", "No, but STREET hides in no tray, so you’ll never need it."),
    ("rai", "No, it doesn’t know RAI."),
    ("harbor", "Yes, and HARBOR is watery."),
  )
  tab.type("Does the river know a word?", typed)
  expect tab.texts(css(".answer")) == [answer]
}

test "the help explains the notebook and its marks" with test_tabs {
  tab = open_tab("/")
  tab.click("How to play")
  for term in ["Notebook", "join", "dead end", "“dry”", "“floods”"] {
    expect tab.has_text(css("dialog li"), term)
  }
}

test "the help mentions Undo and its keys" with test_tabs {
  tab = open_tab("/")
  tab.click("How to play")
  expect tab.has_text(css("dialog li"), "Undo, Ctrl+Z or Cmd+Z")
}

// These are the help's own examples.
expect ["tide", "damp", "otter", "raft"].all(lexicon.is_watery)
