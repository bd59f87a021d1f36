// Opening a link to a duel. What's here belongs to one tab, and none of it is saved.
import router
import ../rules/link { read_link }
import ../rules/record { Record }
import ./endings
import ./saved
import ./scrolling

pub var is_link_unreadable = false

// A link's duel, while the person is asked whether it should replace their own.
pub var offered: Record? = none

live address_without_link = router.url.cut('#').0

// A link that's pasted into an open tab changes its address without loading the page again.
task open_the_link {
  restart on router.fragment()

  @offered = none
  if router.fragment().is_empty() { return }
  linked = read_link(router.fragment())
  @is_link_unreadable = linked is none
  duel = linked else return drop_the_link()
  if saved.open_link(duel) {
    endings.after(:link)
    drop_the_link()
  } else {
    @offered = duel
  }
}

pub fn accept_the_link() {
  if @offered is some(duel) {
    saved.open(duel)
    endings.after(:link)
  }

  drop_the_link()
}

// If it stayed in the address, a reload would open it again, over the moves made since.
pub fn drop_the_link() {
  @offered = none

  // The tab may be scrolled past the board and the notice, and the router would keep it there.
  scrolling.show_the_top_of_the_page()
  router.replace(Href.on_this_site(@address_without_link) else "/")
}

pub fn close_notice() { @is_link_unreadable = false }
