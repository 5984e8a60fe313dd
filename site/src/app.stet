import icons { Icon }
import site
import widgets/shortcuts
import widgets/toasts
import widgets/tooltips
import ./commands
import ./help { HelpButton }
import ./pattern_book { PatternBook }
import ./progress
import ./report { Report }
import ./room { Room }
import ./sharing { ShareButton }
import ./workbench { Workbench }

const config = site.Config { base: "./" }

view Page() {
  var listener = shortcuts.Listener()

  <main
    on.keydown={if @listener.press(event, commands.list) is some(id) { commands.run(id, event) }}
  >
    <header id="top" tabindex="-1">
      <hgroup>
        <h1>"Outwit the Floor Inspector"</h1>
        <p>"He hunts for the smallest block of your tiles that repeats. Make it a big one."</p>
      </hgroup>
      if progress.book.best_score() is some(best) {
        <button class="ghost best" on.click={commands.jump_to("book")}>
          <Icon name={icons.trophy}/>"Best {best} of 36"
        </button>
      }
      <HelpButton/>
      <ShareButton/>
    </header>
    <div class="site">
      <Workbench/>
      <div class="scene" id="scene"><Room/><Report/></div>
    </div>
    <PatternBook/>
    <toasts.ToastList/>
    <tooltips.Tooltips/>
  </main>
}
