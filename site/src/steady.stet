// Keeps a button under the finger while its click resizes the page, so that a player can go on
// tapping one spot. The page is scrolled by as much as the button has moved. It can't scroll past
// its ends, so it's lent some blank room, which app.stet draws.
import browser
import page

// In pixels. The page is made long enough to scroll as far as `scroll`. `padding` goes above the
// wheel, and pushes the button down where the page can't scroll up any further.
pub data Room { scroll: F64 = 0.0, padding: F64 = 0.0 }

pub var room = Room {}

// The selector has to name a button that's below the padding.
pub fn keep_in_place(selector: Str, change: fn()) {
  was = page.rect(selector) else return
  change()

  // The change has to be drawn before the button can be measured. Neither wait lets the browser
  // show anything, so the player never sees the button out of place.
  await next_draw()
  now = page.rect(selector) else return

  // How far down the page the button would be with no padding, and the scroll that would then put
  // it where it was in the window. That's negative if it would take scrolling above the top.
  unpadded_y = window.scroll_y + now.y - @room.padding
  wanted = unpadded_y - was.y

  // The page scrolls by whole pixels, and stops at its top. Padding makes up for both.
  scroll = max(wanted.ceil(), 0.0)
  @room = Room { scroll, padding: scroll - wanted }

  // The room has to be drawn first, or the scroll would stop at the end of the shorter page.
  await next_draw()
  window.scroll_to(top: scroll, behavior: :instant)
}

// This may move the button, so it has to wait until the player has stopped tapping.
pub fn give_back_the_room() { @room = Room {} }
