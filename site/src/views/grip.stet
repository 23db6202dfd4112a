// A grip on the far ledge, which drags it to another width and height. The fields do the same job
// for the keyboard.
import icons { Icon }
import page
import ../rules/design { Setting }
import ../workbench { tiles }
import ./camera { Camera }

// How things stood when a drag began.
pub data Drag { camera: Camera, pointer: Int, client_x: F64, client_y: F64, gap: Int, ledge: Int }

pub var drag: Drag? = none

fn begin(event: PointerEvent, camera: Camera) {
  if event.button != 0 or @drag is not none { return }
  @drag = Drag {
    camera,
    pointer: event.id,
    client_x: event.client_x,
    client_y: event.client_y,
    gap: workbench.design.gap,
    ledge: workbench.design.ledge,
  }
}

fn follow(event: PointerEvent) {
  start = @drag else return
  stage = page.rect(".stage") else return
  if event.id != start.pointer { return }
  pixels_per_tile = start.camera.scale() * stage.width / start.camera.width
  move(:gap, start.gap, (event.client_x - start.client_x) / pixels_per_tile)
  move(:ledge, start.ledge, (start.client_y - event.client_y) / pixels_per_tile)
}

fn move(setting: Setting, from: Int, distance: F64) {
  workbench.set(setting, setting.dragged(from, distance))
}

fn cancel() {
  start = @drag.take() else return
  workbench.set(:gap, start.gap)
  workbench.set(:ledge, start.ledge)
}

pub view Grip(camera: Camera) {
  live course = workbench.level.course

  <div
    class="grip"
    title="Drag to move the ledge"
    style.left="{100.0 * camera.x(tiles(@course.far_edge)) / camera.width}%"
    style.top="{100.0 * camera.y(tiles(@course.ledge_top)) / camera.height}%"
    on.pointerdown={begin(event, camera)}
    on.pointermove={follow(event)}
    on.pointerup={@drag = none}
    on.pointercancel={cancel()}
  >
    <Icon name={icons.move}/>
  </div>
}
