import widgets/tooltips
import ./workbench { Workbench }

view Page() {
  <main>
    <header>
      <hgroup>
        <h1>"Outwit the Floor Inspector"</h1>
        <p>"He hunts for the smallest block of your tiles that repeats. Make it a big one."</p>
      </hgroup>
    </header>
    <div class="site">
      <Workbench/>
    </div>
    <tooltips.Tooltips/>
  </main>
}
