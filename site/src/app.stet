import widgets/tooltips

import ./picker { Picker }
import ./pinholes { CloseUp, PinholeList }
import ./pond { Pond }
import ./worksheet { Worksheet }

view Page() {
  <main class="light">
    <header class="masthead">
      <hgroup>
        <h1>"Which Petal Opens First"</h1>
        <p>"Read the pinholes, work out which petal lies over which, then float the lily."</p>
      </hgroup>
      <Picker/>
    </header>
    <section class="lily-column" aria-label="The lily"><Pond/><CloseUp/></section>
    <Worksheet/>
    <PinholeList/>
    <tooltips.Tooltips/>
  </main>
}
