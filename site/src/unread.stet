// A saved bank that couldn't be read: finding its text, offering that as a file, and discarding it.
import browser
import json
import storage
import widgets/dialog
import ./rules/bank { Bank }

// `saved` keeps the bank under `bank_key`. Whoever saves through it has to call `find` afterward.
pub helper finder(saved: storage.slot<Bank>, bank_key: Str) {
  // Each text that couldn't be read as a bank, and that hasn't been discarded.
  pub var texts = List<Text>()

  live other_tabs = storage.watch(bank_key, on.outside_change: find())

  task notice {
    restart on saved.is_unreadable

    find()
  }

  // What's under a key, if that's a bank which couldn't be read.
  fn text_at(key: Str) -> Text? {
    // Before the slot saves over text that it can't read, it copies that to a key like this.
    if key.starts_with("{bank_key}.unread") { return Storage.get(:unsent, key) }
    if key != bank_key or not saved.is_unreadable { return none }

    // This tab may not have heard that another has saved a good bank there.
    text = try Storage.get(:unsent, key)
    if json.try_decode<Bank>(text) is none { text } else { none }
  }

  pub fn find() {
    @texts.clear()
    for key in Storage.keys(:unsent) {
      if text_at(key) is some(text) and not @texts.has(text) { @texts.push(text) }
    }
  }

  // This goes by the text, since a save in any tab may have moved it to another key.
  pub fn discard(text: Str) {
    // The slot starts afresh if its own text goes, so what it couldn't save is saved again.
    (bank, is_unsaved) = (copy saved.value, saved.has_failed and text_at(bank_key) == text)

    // If the browser refuses to remove one, it's found again, and its alert stays.
    for key in Storage.keys(:unsent) {
      if text_at(key) == text { _ = Storage.set(:unsent, key, none) }
    }

    if is_unsaved { saved.set(bank) }
    find()
  }
}

pub view UnreadAlerts(unread: finder) {
  action ask_to_discard(text: Text) {
    skip if running

    if await dialog.confirm(
      "Discard the text that couldn't be read?",
      detail: "It may hold your earlier work, and Undo won't bring it back. The problems that you see now will stay.",
      accept: "Discard",
      decline: "Keep it",
      is_destructive: true,
    ) {
      unread.discard(text)
    }
  }

  for text in unread.texts {
    <div class="alert danger unread" role="alert">
      <p>
        "What this browser had saved couldn't be read, so the page started again from the sample problem. "
        "The text ({text.size.with_noun("byte", "bytes")}) is kept until you discard it."
      </p>
      <button on.click={Files.download(File([text], "Unreadable bank.txt"))}>
        "Save the text to a file"
      </button>
      <button on.click={ask_to_discard(text)}>"Discard the text"</button>
    </div>
  }
}
