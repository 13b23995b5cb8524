// Where the player is looking on the tree: the keyboard's focus, and the zoom that follows it.
import page
import extra/zoomable { Zoom, Zoomable }
import widgets/list_keys
import ./family { Id }
import ./game
import ./layout { Point }
import ./tooltip

pub var zoom = Zoom.new()
pub live is_zoomed = @zoom.scale > 1.0

pub view ZoomFrame(children: view()) {
  <Zoomable id="tree-frame" label="Family tree" fills={true} most={4.0} zoom={edit @zoom}>
    children()
  </Zoomable>
}

// The tree is one stop for Tab. Left and Right go along each generation, and on to the next.
pub fn move_focus(from: Id, event: KeyEvent, places: [Point]) {
  if event.alt or event.ctrl or event.meta { return }
  move = list_keys.move_for(event.key, :row) else return
  event.prevent_default()
  event.stop_propagation()
  order = List.filled_by(game.born, id => id).sorted_by(id => (places[id].y, places[id].x))
  if list_keys.item_after(move, order.find(from), order.size, :wrap, _ => true) is some(next) {
    Window.focus("relative-{order[next]}")
  }
}

// A click or a tap gives the focus too, but without its ring.
pub fn follow_keyboard_to(id: Id, place: Point) {
  if not @is_zoomed or not page.exists("#relative-{id}:focus-visible") { return }
  frame = page.rect(".tree") else return
  (x, y) = layout.share_of_frame(place, frame.width, frame.height)
  @zoom = Zoom.new(scale: @zoom.scale, x: x, y: y)
  tooltip.hear(:keyboard_moves_tree)
  undo_scroll()
}

// The browser scrolls the page toward where the relative was, before the tree has moved.
action undo_scroll() {
  restart if running

  _ = await Window.next_frame()
  game.show_stage()
  Window.scroll_into_view("tree-frame")
}
