// The frame in which the album is zoomed and panned, and which follows the keyboard from × to ×.
import page { Rect }
import extra/gestures { Motion }
import extra/zoomable { Zoom, Zoomable }
import extra/zoomable/zoom { Extent }

const largest_scale = 5.0

// A click or a tap gives a × the focus too, but only the keyboard makes it match this.
const focused_cross = ".remove:focus-visible"

pub view Frame(fills: Bool, children: view()) {
  var zoom = Zoom.new()

  fn show_focused_cross() {
    (id, _) = Window.find(focused_cross, "id").first() else return
    if @zoom.scale > 1.0 { pan_to(box_of(focused_cross)) }
    Window.scroll_into_view(id)
  }

  fn pan_to(cross: Rect) {
    frame = box_of(".zoomable-frame")
    if is_inside(cross, frame) and not cross.overlaps(box_of(".zoomable-buttons")) { return }
    (from, to) = (middle_of(cross), middle_of(frame))

    // At a scale of 1, the album is the size of its frame.
    @zoom.follow(
      Motion { x: 0.0, y: 0.0, dx: to.0 - from.0, dy: to.1 - from.1 },
      Extent(frame.width, frame.width),
      Extent(frame.height, frame.height),
      largest_scale,
    )
  }

  <div class="frame" on.focusin={show_focused_cross()}>
    <Zoomable label="Album page" zoom={edit @zoom} most={largest_scale} fills={fills}>
      children()
    </Zoomable>
  </div>
}

fn box_of(selector: Str) -> Rect { page.rect(selector) else panic("{selector} is on the page") }

fn middle_of(box: Rect) -> (F64, F64) { (box.x + box.width / 2.0, box.y + box.height / 2.0) }

fn is_inside(inner: Rect, outer: Rect) -> Bool {
  inner.x >= outer.x
    and inner.y >= outer.y
    and inner.x + inner.width <= outer.x + outer.width
    and inner.y + inner.height <= outer.y + outer.height
}
