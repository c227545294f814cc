// A sign that there's more to scroll to, since a phone shows no scroll bar until it's touched.
import browser
import icons { Icon }

// This goes last in a box that scrolls, and shows for as long as that place is out of the box's
// view.
pub view MoreBelow() {
  var is_at_end = true

  fn watch(end: HTMLElement) {
    // A box may stop a fraction of a pixel short of its end.
    observer = IntersectionObserver(
      changes => @is_at_end = changes.last()?.is_intersecting else @is_at_end,
      root: end.parent_element,
      root_margin: "2px",
    )
    observer.observe(end)
  }

  if not @is_at_end {
    <div class="more"><span><Icon name={icons.arrow_down}/>"More below"</span></div>
  }
  <div on.mount={watch(element)}></div>
}
