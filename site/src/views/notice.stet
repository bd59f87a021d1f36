// Says if a link, or parts of the save, couldn't be read.
import icons { Icon }
import ../state/saved
import ../state/sharing
import ../words/lists { listed }

pub view Notices() {
  if sharing.is_link_unreadable {
    <Notice close_label="Close the notice about the link" on.close={sharing.close_notice()}>
      "That link couldn't be read. It may have been cut short."
    </Notice>
  }

  if saved.lost.is_empty() { return }

  parts = listed(saved.lost.map(part => part.title))
  subject = if saved.lost.size == 1 { "it has" } else { "they have" }

  <Notice close_label="Close the notice" on.close={saved.close_notice()}>
    "Your saved {parts} couldn't be read, so {subject} started afresh."
  </Notice>
}

view Notice(close_label: Str, children: view(), on.close) {
  <div class="alert warning notice" role="alert">
    <p>children()</p>
    <button class="ghost icon small" aria-label={close_label} on.click={on.close()}>
      <Icon name={icons.x}/>
    </button>
  </div>
}
