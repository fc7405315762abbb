// What a pointer is doing to something that's dragged sideways, in a page that scrolls up and down.

// A swipe has gone too far for a tap, but up or down, so it may turn out to be a scroll.
pub type Intent = tap | swipe | drag

// A finger is now this far from where it landed. Whoever takes it for a drag has to keep the
// browser from scrolling with it.
pub fn Intent.after(self, across: F64, down: F64, slack: F64) -> Intent {
  if self == :drag or across.hypot(down) < slack { return self }
  if across.abs() > down.abs() { :drag } else { :swipe }
}
