// Says that the latest move isn't saved, for as long as that's so.
import ./game

pub view Unsaved() {
  if game.has_save_failed {
    <p class="unsaved" role="alert">"Your changes couldn't be saved on this device."</p>
  } else if game.is_move_dropped {
    <p class="unsaved" role="alert">"Move not saved: another tab had changed this table."</p>
  }
}
