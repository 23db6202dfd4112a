import ./views/constants { ConstantsCard }
import ./views/controls { Controls }
import ./views/gap { GapCard }

view Page() {
  <div class="page dark">
    <header class="masthead">
      <hgroup>
        <h1>"Tune the Jump"</h1>
        <p>"Say how the jump should feel. Get the constants, checked frame by frame."</p>
      </hgroup>
    </header>
    <main>
      <div class="results"><ConstantsCard/><GapCard/></div>
      <Controls/>
    </main>
  </div>
}
