// What every screen says when the browser hasn't kept the pool, or has a text that it can't read.
import browser
import icons { Icon }
import widgets/dialog
import ../desk
import ../pool_file

pub view UnkeptNotice() {
  if desk.is_kept { return }
  <div class="alert danger unkept" role="alert">
    <p>
      <strong>"Your latest changes aren’t kept in this browser,"</strong>
      " because it’s full or another tab has saved since. Reloading or closing the page will lose them."
    </p>
    <button on.click={pool_file.download()}><Icon name={icons.download}/>"Save to a file"</button>
  </div>
}

// Offers each text that couldn't be read as a pool, until it's discarded.
pub view UnreadTexts() {
  if desk.unreadable_text is some(text) {
    <Offer text={text}>
      "The pool that was saved in this browser can’t be read, so this is the example. If you saved yours to a file, open that."
    </Offer>
  }
  for text in desk.texts_set_aside.into_list() {
    if text == desk.unreadable_text { continue }
    <Offer text={text}>"A pool that was saved in this browser couldn’t be read."</Offer>
  }
}

view Offer(text: Str, children: view()) {
  <div class="alert danger unread" role="alert">
    <p>
      children()
      " The unreadable text ({text.size.with_noun("byte", "bytes")}) is kept until you discard it."
    </p>
    <div class="row">
      <button on.click={Files.download(File([text], "tanker-pool-unread.json"))}>
        <Icon name={icons.download}/>"Download the text"
      </button>
      <button class="ghost danger" on.click={ask_to_discard(text)}>"Discard the text"</button>
    </div>
  </div>
}

action ask_to_discard(text: Text) {
  skip if running

  is_sure = await dialog.confirm(
    "Discard the text that couldn’t be read?",
    detail: "It may be the only copy of that pool, and this can’t be undone.",
    accept: "Discard",
    is_destructive: true,
  )

  if is_sure { desk.discard_text(text) }
}
