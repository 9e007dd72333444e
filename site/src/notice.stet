// What the page has to say about the player's last move, or the hint that they asked for.
import ./hints { Hint, Lead }
import ./refusal { Refusal }

pub type Notice = refused(Refusal) | hinted(Hint) | explained(Lead) | nothing_to_hint

pub var current: Notice? = none
pub live refused: Refusal? = if @current is some(:refused(it)) { it } else { none }

pub fn show(shown: Notice) { @current = shown }

pub fn clear() { @current = none }
