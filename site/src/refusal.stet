// A move that was refused, and what the page says about it. Where that shows on the screen is under
// "Refusals" in style.css, since the note and the side view share those rules.
import ./game
import ./lily { Spot }
import ./pencil { NoStack }
import ./sheet { Circle }
import ./wording { chained }

// A put counts as a strike.
pub type Attempt = mark | strike(Spot)
pub type Reason = circle(Circle) | no_stack(NoStack)
pub data Refusal { attempt: Attempt, reason: Reason }

pub fn Refusal.words(self) -> Text {
  match @reason {
    :circle(circle) =>
      "That would make a circle: {chained(circle.petals)}. Erase one of those marks first."
    :no_stack(stuck) => {
      number = game.pinhole_at(stuck.spot) + 1
      "That would leave no way to stack pinhole {number}. Take back a strike or a mark first."
    }
  }
}
