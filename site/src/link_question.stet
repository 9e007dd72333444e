// Asks whether a link's table should replace the player's own, who can play on without answering.
import ./game
import ./links

pub view LinkQuestion() {
  linked = links.question else return
  yours = game.filled_count.with_noun("pair", "pairs")
  theirs = game.filled_on(linked).with_noun("pair", "pairs")

  // The focus starts here and not on a button, so that a stray key doesn't answer.
  <div class="link-question row" role="group" aria-labelledby="question" tabindex="-1" autofocus>
    <p id="question">
      <b>"This link has a different table."</b>
      " Yours has {yours} filled, and the link’s has {theirs}. Using the link’s would replace yours."
    </p>
    <div class="row">
      <button class="primary" on.click={links.drop_question()}>"Keep mine"</button>
      <button on.click={links.use_linked_table()}>"Use the link’s"</button>
    </div>
  </div>
}
