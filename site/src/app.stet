import widgets/tooltips
import ./report { Report }
import ./room { Room }
import ./workbench { Workbench }

view Page() {
  <main>
    <header>
      <hgroup>
        <h1>"Outwit the Floor Inspector"</h1>
        <p>"He hunts for the smallest block of your tiles that repeats. Make it a big one."</p>
      </hgroup>
    </header>
    <div class="site">
      <Workbench/>
      <div class="scene"><Room/><Report/></div>
    </div>
    <tooltips.Tooltips/>
  </main>
}
