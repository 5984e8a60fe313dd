// The keys that move the focus round a grid, such as the plan or the clipboard.
import ./tile { Side }

// A key that's pressed with Ctrl, Alt or Meta belongs to the browser or to a shortcut.
pub fn is_shortcut(event: KeyEvent) -> Bool { event.ctrl or event.alt or event.meta }

pub table arrow_side(key: Str) -> Side? {
  "ArrowUp"    => :top
  "ArrowRight" => :right
  "ArrowDown"  => :bottom
  "ArrowLeft"  => :left
  else         => none
}
