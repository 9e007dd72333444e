// Says that the latest move isn't saved, for as long as that's so.
import ./saving

pub view Unsaved() {
  if saving.has_failed {
    <p class="unsaved" role="alert">"Your changes couldn't be saved on this device."</p>
  } else if saving.is_move_dropped {
    <p class="unsaved" role="alert">"Move not saved: another tab had changed this table."</p>
  }
}
