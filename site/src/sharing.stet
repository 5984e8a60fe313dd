// A link that carries a set of tiles to a friend.
import browser
import icons { Icon }
import router
import widgets/toasts
import ./bench

task open_link {
  code = router.query("tiles") else return
  own_code = bench.design.to_code()
  if not bench.open(code) {
    toasts.show("That link's tiles couldn't be read.", kind: :error)
  } else if code == own_code {
    toasts.show("That link's tiles were already on your workbench.")
  } else {
    toasts.show("These tiles came with your link. Undo brings back your own.")
  }

  // Otherwise a reload would put the link's tiles over whatever had been made of them.
  router.replace("./")
}

fn copy_link() {
  link = "{window.location.origin}{window.location.pathname}?tiles={bench.design.to_code()}"
  if await Clipboard.write(link) {
    toasts.show("A link to these tiles is on your clipboard.", kind: :success)
  } else {
    toasts.show("Copy this link by hand: {link}", duration: 0s)
  }
}

pub view ShareButton() {
  <button class="ghost" on.click={await copy_link()}><Icon name={icons.link}/>"Share"</button>
}
