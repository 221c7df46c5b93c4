import ./views/park { Park }

view Page() {
  <main>
    <header class="masthead">
      <hgroup>
        <h1>"Rocking Sculpture Balance"</h1>
        <p>"Shape a slab of steel, and see how it rests, rocks and tips."</p>
      </hgroup>
    </header>
    <div class="bench">
      <div class="column">
        <Park/>
      </div>
    </div>
  </main>
}
