// The button that copies a link to the position on the table.
import browser
import icons { Icon }
import widgets/dialog
import ../rules/link { link_to }
import ../state/shown

const time_to_read = 4s

pub view CopyLink() {
  var is_copied = false

  // The link that the browser wouldn't copy.
  var refused: Text? = none

  action copy_link() {
    restart if running

    claim never uses Storage

    fragment = link_to(shown.record) else return
    link = "{window.origin}{window.location.pathname}#{fragment}"
    @is_copied = false
    if not await Clipboard.write(link) {
      @refused = link
      return
    }

    @is_copied = true
    await sleep(time_to_read)
    @is_copied = false
  }

  <div class="share">
    <span role="status">
      if @is_copied { <b>"Link copied."</b> }
    </span>
    <button class="ghost" on.click={copy_link()}>
      <Icon name={icons.link}/>
      "Copy link"
    </button>
  </div>
  if @refused is some(link) { <LinkByHand link={link} on.close={@refused = none}/> }
}

view LinkByHand(link: Str, on.close) {
  <dialog.Dialog aria-label="Copy the link by hand" on.close={on.close()}>
    <form on.submit={on.close()}>
      <h2>"Copy the link by hand"</h2>
      <p>"Your browser wouldn't copy it, so here it is."</p>
      <textarea
        aria-label="Link"
        readonly
        autofocus
        value={link}
        on.mount={element.select()}
      ></textarea>
      <footer><button class="primary">"Done"</button></footer>
    </form>
  </dialog.Dialog>
}
