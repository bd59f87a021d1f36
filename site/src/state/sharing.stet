// Opening a link to a duel. What's here belongs to one tab, and none of it is saved.
import router
import ../rules/link { read_link }
import ./session

pub var is_link_unreadable = false

live address_without_link = router.url.cut('#').0

// A link that's pasted into an open tab changes its address without loading the page again.
task open_the_link {
  restart on router.fragment()

  if router.fragment().is_empty() { return }
  linked = read_link(router.fragment())
  @is_link_unreadable = linked is none
  if linked is some(duel) { session.open_link(duel) }
  drop_the_link()
}

// Otherwise a reload would open it again, over the moves that have been made since.
fn drop_the_link() { router.replace(Href.on_this_site(@address_without_link) else "/") }

pub fn close_notice() { @is_link_unreadable = false }
