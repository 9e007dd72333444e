// Choosing a lily.
import icons { Icon }

import ./attention
import ./journal { LilyId }
import ./saving
import ./setter { Level, Number, last_number }

pub view Picker() {
  <div class="segmented" role="group" aria-label="Level">
    for level in Level.all {
      count = saving.journal.bloom_count(level)
      <button
        aria-label={level.title}
        aria-description="{count} in bloom"
        aria-pressed={level == saving.id.level}
        on.click={if level != saving.id.level { go_to(saving.journal.latest_at(level)) }}
      >
        {level.title}
        if count > 0 {
          <small class="blooms"><Icon name={icons.flower}/>"{count}"</small>
        }
      </button>
    }
  </div>
  <div class="stepper">
    <button
      class="ghost icon"
      aria-label="Previous lily"
      data-tip="Previous lily"
      disabled={saving.id.number == 1}
      on.click={skip_by(-1)}
    >
      <Icon name={icons.chevron_left}/>
    </button>
    <span class="lily-name">"Lily {saving.id.number}"</span>
    if saving.entry.has_bloomed {
      <span class="blooms" role="img" aria-label="You’ve opened this one">
        <Icon name={icons.flower}/>
      </span>
    }
    <button
      class="ghost icon"
      aria-label="Next lily"
      data-tip="Next lily"
      disabled={saving.id.number == last_number}
      on.click={skip_by(1)}
    >
      <Icon name={icons.chevron_right}/>
    </button>
  </div>
}

// After the last lily comes the first.
pub fn skip_by(distance: Int) {
  go_to(LilyId { level: saving.id.level, number: Number.of(saving.id.number + distance) else 1 })
}

fn go_to(id: LilyId) {
  saving.open(id)
  attention.choose(0)
}
