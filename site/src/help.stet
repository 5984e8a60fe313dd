// The rules of the game, and some hints for a player who's stuck.
import icons { Icon }
import widgets/dialog
import widgets/shortcuts
import ./code
import ./commands
import ./report { MarkKey }
import ./shape { largest }
import ./tile_art { TileFace }

pub view HelpButton() {
  var is_open = false

  <button class="ghost" on.click={@is_open = true}>
    <Icon name={icons.lightbulb}/>"Rules and hints"
  </button>
  if @is_open {
    <dialog.Dialog aria-label="How to play" on.close={@is_open = false}>
      <div class="help">
        <header>
          <h2>"How to play"</h2>
          <button class="ghost icon" aria-label="Close" on.click={@is_open = false}>
            <Icon name={icons.x}/>
          </button>
        </header>
        <Rules/>
        <h3>"Your plan"</h3>
        <Plans/>
        <h3>"His clipboard"</h3>
        <Choosing/>
        <MarkKey/>
        <h3>"Tricks of the trade"</h3>
        <div><Tricks/></div>
        <h3 class="wide-only">"Keys"</h3>
        <shortcuts.Sheet class="wide-only" commands={commands.list}/>
      </div>
    </dialog.Dialog>
  }
}

view Rules() {
  <div class="pairs">
    <Pair tiles_code="BRbg-GBgr" caption="A match"/>
    <Pair tiles_code="BRbg-GRgb" caption="Wrong color"/>
    <Pair tiles_code="BRbg-GBgR" caption="Two tabs"/>
  </div>
  <ol>
    <li>"Wherever two tiles meet, a tab has to sit in a notch of its own color."</li>
    <li>
      "The inspector may use each tile as often as he likes, or leave it out. Only you may turn one."
    </li>
    <li>
      "He wants a block, up to {largest.label()}, that matches inside and across its opposite sides, so that it can repeat forever."
    </li>
    <li>
      "A block repeats in straight rows and columns. He counts neither a shifted repeat, like bricks, nor one with a side longer than six."
    </li>
    <li>
      "You score the area of his smallest block. If there's none, or he doesn't finish, there's no score."
    </li>
  </ol>
}

view Plans() {
  <ul>
    <li>
      "Switch the room to My plan to lay out the block that you're aiming at. Pick a tile, or Empty, and click a cell. Cells follow their tiles as you paint and turn them."
    </li>
    <li>
      "A cross marks each clash. The plan wraps round, so its right side meets its left and its bottom meets its top, and a clash there has a cross at both ends. A full plan with no clash repeats."
    </li>
    <li>
      "Fit my tiles repaints the tiles of a full plan so that it repeats, and leaves your other tiles alone. One Undo takes it back."
    </li>
    <li>
      "He ignores your plan, and may find a smaller block. Only his finished search earns a score."
    </li>
    <li>
      "Share sends your plan too, and opening a floor from the book puts its block in the plan."
    </li>
    <li class="wide-only">
      "In the plan, the arrow keys move, Enter lays the tile that you picked, 1 to 8 lay A to H, and Delete empties a cell."
    </li>
  </ul>
}

view Choosing() {
  <ul>
    <li>
      "While he isn't searching, choose any size on his clipboard. That calls him afresh, and he tries that size first."
    </li>
    <li>
      "His report says whether your tiles make a block of that size. If they do, you see it in the room until he has found his smallest. Stop him to keep it there."
    </li>
    <li>
      "He goes on through the other sizes in his usual order, in the same shift, and you still score his smallest block. Your choice is for that visit alone."
    </li>
    <li class="wide-only">"On the clipboard, the arrow keys move, and Enter or Space chooses."</li>
  </ul>
}

// Two tiles side by side, which are joined only if they match.
view Pair(tiles_code: Str, caption: Str) {
  some([left, right]) = code.read(tiles_code) else return
  offset = if left.accepts(:right, right) { 50 } else { 72 }

  <figure>
    <svg viewBox="-145 -72 290 130" aria-hidden="true">
      <g transform="translate({-offset} 0)"><TileFace tile={left}/></g>
      <g transform="translate({offset} 0)"><TileFace tile={right}/></g>
    </svg>
    <figcaption>{caption}</figcaption>
  </figure>
}

view Tricks() {
  <Trick title="Why do I keep scoring 1?">
    "One of your tiles matches itself both ways, so he needs no other. Adding a tile only ever gives him more to choose from."
  </Trick>
  <Trick title="How do I get past stripes?">
    "In stripes, each tile sits under a copy of itself. On the three tiles that you began with, repaint the bottom edges so that only B fits under A, only C under B, and only A under C."
  </Trick>
  <Trick title="I've run out of colors">
    "A joint can point either way, so three colors make six kinds. That's enough for a chain of six tiles."
  </Trick>
  <Trick title="What about 12 or 18?">
    "Give the floor two rhythms. If one kind of row repeats every two tiles, and the next every three, they line up only every six."
  </Trick>
  <Trick title="Can four tiles really score 25?">
    "They can. One tile turns up twice in a row of five, and each row is shifted by two places."
  </Trick>
}

view Trick(title: Str, children: view()) {
  <details name="trick"><summary>{title}</summary><p>children()</p></details>
}
