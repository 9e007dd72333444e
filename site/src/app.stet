import ./pond { Pond }

view Page() {
  <main>
    <header class="masthead">
      <hgroup>
        <h1>"Which Petal Opens First"</h1>
        <p>"Read the pinholes, work out which petal lies over which, then float the lily."</p>
      </hgroup>
    </header>
    <section class="lily-column" aria-label="The lily"><Pond/></section>
  </main>
}
