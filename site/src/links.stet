// Making a link to this table, and opening the one that the page arrived by.
import router
import widgets/toasts

import ./address { plain_query, query_with_table }
import ./game
import ./moves
import ./saving
import ./sheet { Sheet }
import ./table_code { code_for, sheet_from }

// The link's table, while the page is asking whether it should replace the player's own.
pub var question: Sheet? = none

// The address always names the lily, so that it can be sent to a friend. It doesn't keep a link's
// table, or reloading would undo the moves made since.
task keep_address {
  restart on saving.id

  router.replace(plain_query(saving.id))
}

task open_link {
  match address.on_arrival {
    :bare | :lily(_, none) => {}
    :no_lily => warn("That link names no lily.")
    :lily(_, some(code)) => open_table(code)
  }
}

fn open_table(code: Str) {
  linked = sheet_from(code, saving.id, game.lily, game.pinholes)
    else return warn("The table in that link couldn’t be read.")

  if game.is_blank {
    moves.write_without_undo(linked.work)
  } else if code != own_code() {
    @question = linked
  }
}

fn warn(words: Str) { toasts.show(words, kind: :warning, duration: 0s) }

pub fn use_linked_table() {
  if @question is some(linked) { moves.write_with_undo(linked.work) }
}

pub fn drop_question() { @question = none }

// The part of a link that names this lily, and the table as it stands.
pub fn own_query() -> Text {
  if game.is_blank { "{plain_query(saving.id)}" } else { query_with_table(saving.id, own_code()) }
}

fn own_code() -> Text { code_for(saving.id, game.pinholes, game.sheet) }
