// Links to finished braids. One that's opened is only read, and leaves the saved year alone.
import browser
import router
import widgets/toasts
import ./rules/braid { Braid }
import ./rules/link

live link_text = router.query("braid")

pub live friends_braid = if @link_text is some(text) { link.decode(text) } else { none }
pub live is_link_broken = @link_text is not none and @friends_braid is none

pub action copy_link(braid: Braid) {
  skip if running

  (path, _) = router.url.cut('#').0.cut('?')
  address = "{window.origin}{path}?braid={link.encode(braid)}"
  if await Clipboard.write(address) {
    toasts.show("The link to this braid is copied.", kind: :success)
  } else {
    toasts.show("This browser wouldn’t copy the link, so here it is: {address}", duration: 0s)
  }
}

pub fn leave_link() {
  if @link_text is not none { router.push("?") }
}
