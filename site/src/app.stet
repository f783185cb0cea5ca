import ./field_view { FieldView }
import ./game

view Page() {
  <main class="page light">
    <div class="panel parchment">
      <h1>"Turning at the Hedge"</h1>
      <h2>{game.place.title()}</h2>
    </div>
    <FieldView/>
  </main>
}
