// The tooltip that says where someone on the tree stands. `hear` has every rule on when it shows.
import widgets/floating
import ./family { Id }
import ./game
import ./herald { introduce }
import ./tap { is_only_a_wobble }

// The relative whose tooltip is showing.
pub var subject: Id? = none

// When the keyboard moves the tree, relatives pass under the pointer, and nobody is pointing at
// those. So the pointer counts for nothing until it's used again.
var is_pointer_idle = false

// Where each relative was last pressed.
var pressed_at = Map<Id, (F64, F64)>()

pub type Cue =
  | pointer_enters(Id)
  | pointer_moves(Id)
  | pointer_presses(Id, PointerEvent)
  | pointer_leaves(Id, PointerEvent)
  | focus_arrives(Id)
  | focus_leaves(Id)
  | keyboard_moves_tree
  | escape
  | press_elsewhere
  | tree_grows_or_shrinks

pub fn hear(cue: Cue) {
  match cue {
    // It shows for whoever was last pointed at, pressed or given the focus.
    :pointer_enters(id) => if not @is_pointer_idle { show(id) }
    :pointer_moves(id) => if @is_pointer_idle { show(id) }
    :pointer_presses(id, event) => {
      show(id)
      @pressed_at[id] = (event.client_x, event.client_y)
    }
    :focus_arrives(id) => show(id)
    :keyboard_moves_tree => @is_pointer_idle = true

    // It goes when the player turns away. A finger leaves as it lifts, but after a tap the player
    // is still looking. A tap doesn't always move the focus, so a press elsewhere is its own cue.
    :pointer_leaves(id, event) => if not @is_pointer_idle and not ends_a_tap(id, event) { hide(id) }
    :focus_leaves(id) => hide(id)
    :escape | :press_elsewhere => @subject = none

    // Starting over takes children off the tree, and the pointer is never heard to leave them.
    :tree_grows_or_shrinks => {
      if @subject is some(id) and id >= game.born { hide(id) }
      @pressed_at.retain((id, _) => id < game.born)
    }
  }
}

fn show(id: Id) {
  @subject = id
  @is_pointer_idle = false
}

fn hide(id: Id) {
  if @subject == id { @subject = none }
}

fn ends_a_tap(id: Id, event: PointerEvent) -> Bool {
  (x, y) = @pressed_at.get(id) else return false
  (event.touch or event.pen) and is_only_a_wobble(event.client_x - x, event.client_y - y)
}

// A `data-tip` would keep the words that it opened with, which are out of date within a second.
pub view Tooltip() {
  // These three cues come from no one relative, so they're listened for here.
  task hear_escape {
    run while @subject is not none

    await Window.wait_for_key("Escape")
    hear(:escape)
  }

  task hear_press_elsewhere {
    run while @subject is not none

    await Window.wait_for_press_outside(".relative")
    hear(:press_elsewhere)
  }

  task hear_tree_change {
    restart on game.born

    hear(:tree_grows_or_shrinks)
  }

  if @subject is some(id) and id < game.born {
    <floating.Panel
      key={id}
      id="tree-tooltip"
      anchor={:element("#relative-{id}")}
      placement={floating.Placement { align: :center, gap: 2, window_padding: 2 }}
    >
      <div role="tooltip">{introduce(game.current, id)}</div>
    </floating.Panel>
  }
}
