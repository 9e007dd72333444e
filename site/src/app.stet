import widgets/shortcuts
import widgets/toasts
import widgets/tooltips

import ./attention
import ./copy_link { BrowserCopier, Copier }
import ./floating { Opening }
import ./help { Help, Shortcut, commands }
import ./hinting
import ./link_question { LinkQuestion }
import ./moves
import ./picker { Picker }
import ./pinholes { PinholeList }
import ./pond { Pond }
import ./saving
import ./side_view { SideView }
import ./unsaved { Unsaved }
import ./water
import ./worksheet { Worksheet }

with Copier = BrowserCopier {}

// No handler can make a lily bloom, or count one, unless it has floated it and nothing snagged.
claim before water.bloom() { floating.float returned Opening { snag: none, .. } }
claim before saving.save_bloom() { floating.float returned Opening { snag: none, .. } }

view Page() {
  var shows_help = false
  var listener = shortcuts.Listener()

  fn run(shortcut: Shortcut) {
    match shortcut {
      :next_pinhole => attention.step(1)
      :previous_pinhole => attention.step(-1)
      :next_petal => attention.step_petal(1)
      :previous_petal => attention.step_petal(-1)
      :switch_tool => side_view.switch_tool()
      :hint => hinting.ask()
      :undo => moves.step_back()
      :redo => moves.step_forward()
      :help => @shows_help = true
    }
  }

  <main class="light" on.keydown={if @listener.press(event, commands) is some(id) { run(id) }}>
    <Unsaved/>
    <header class="masthead">
      <hgroup>
        <h1>"Which Petal Opens First"</h1>
        <p>"Read the pinholes, work out which petal lies over which, then float the lily."</p>
      </hgroup>
      <Picker/>
      <button on.click={@shows_help = true}>"How to play"</button>
    </header>
    <LinkQuestion/>
    <section class="lily-column" aria-label="The lily"><Pond/><SideView/></section>
    <Worksheet/>
    <PinholeList/>
    if @shows_help { <Help on.close={@shows_help = false}/> }
    <toasts.ToastList/>
    <tooltips.Tooltips/>
  </main>
}
