// The player's pattern book, which is kept in the browser.
import json { Json }
import storage
import widgets/toasts
import ./book { Book }
import ./code
import ./inspection { Finding }
import ./recovery

data SavedBook { codes: List<Text> = [] }
SavedBook is Json

// Earlier versions of the page saved their finds here.
live older = storage.slot("book", SavedBook {})

// What's in `:unsent` outlasts a crash of the browser.
live saved = storage.slot("finds", SavedBook {}, area: :unsent)

pub live book = Book.from_codes(@older.value.codes + @saved.value.codes)

pub fn record(finding: Finding) {
  if not @book.is_improved_by(finding) { return }
  tiles = finding.block.tiles
  save(code.write(tiles))
  toasts.show(
    "New in your pattern book: {finding.score()}, from {tiles.size.with_noun("tile", "tiles")}.",
    kind: :success,
  )
}

// The recovery from a crash may undo a save that's made before it's over.
action save(find: Text) {
  overlap if running

  @saved.change(it => it.codes.push(find))
  await until recovery.is_over
  if not @saved.value.codes.has(find) { @saved.change(it => it.codes.push(find)) }
}
