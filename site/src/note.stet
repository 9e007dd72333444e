// The note under the table. It tells of the float, or else the latest notice, or else what to do.
import ./game
import ./hint_note { Explanation, HintNote, NothingToHint }
import ./lily { letter }
import ./notice
import ./water
import ./wording { listed }

pub view Note() {
  // Only a refused mark keeps the note on the screen, since the side view repeats a refused strike.
  <div
    class="note"
    class.trouble={notice.refused is not none or water.stage is :snagged(_)}
    class.refusal={notice.refused?.attempt == :mark}
    role="status"
  >
    match water.stage {
      :folded => <NoticeOrAdvice/>
      :floating => <p>"The paper is taking up water…"</p>
      :snagged(pair) => <p>
        <b>"{letter(pair.lower)} tried to rise, but it’s caught under {letter(pair.upper)}."</b>
        " Mend the table, and float it again."
      </p>
      :bloomed => {
        waves = water.opened_waves.map(wave => listed(wave))
        <p><b>"{waves[0]} opened first."</b>" Then came {waves[1..].join("; then ")}."</p>
      }
    }
  </div>
}

view NoticeOrAdvice() {
  match notice.current {
    some(:refused(refused)) => <p>{refused.words()}</p>
    some(:hinted(hint)) => <HintNote hint={hint}/>
    some(:explained(lead)) => <Explanation lead={lead}/>
    some(:nothing_to_hint) => <NothingToHint/>
    none if game.is_complete => <p>"Every pair is filled in. Float the lily to check them."</p>
    none => <p>
      "Press a square when its row’s petal lies over (▲) its column’s. Press again to erase. Whatever follows from your marks and strikes is penciled in for you."
    </p>
  }
}
