// A link that carries a set of tiles, and any plan, to a friend.
import browser
import icons { Icon }
import router
import widgets/toasts
import ./bench
import ./design { Design }
import ./recovery

task open_link {
  (tiles_text, plan_text) = (router.query("tiles"), router.query("plan"))
  if tiles_text is none and plan_text is none { return }
  if tiles_text is some(text) and Design.from_parts(text, plan_text) is some(linked) {
    replaced = bench.design
    bench.adopt(linked)
    if plan_text is not none { bench.show(:plan) }

    // The notice promises an Undo, and the address keeps the link until it's safely saved. A player
    // who has already changed its design needs neither.
    await until recovery.is_over or bench.design != linked
    if bench.design == linked { welcome(linked, recovery.latest_design else replaced) }
  } else {
    unread = if plan_text is none { "tiles" } else { "tiles or plan" }
    toasts.show("That link's {unread} couldn't be read.", kind: :error)
  }

  // Otherwise a reload would put the link's tiles over whatever had been made of them.
  router.replace("./")
}

fn welcome(linked: Design, own: Design) {
  if linked == own {
    toasts.show("That link's tiles were already on your workbench.")
  } else if linked.plan == own.plan {
    toasts.show("These tiles came with your link. Undo brings back your own.")
  } else {
    plan = if linked.plan.has_any_tile() { "this plan" } else { "an empty plan" }
    toasts.show("These tiles and {plan} came with your link. Undo brings back your own.")
  }
}

fn copy_link() {
  (tiles_text, plan_text) = bench.design.link_parts()
  var link = "{window.location.origin}{window.location.pathname}?tiles={tiles_text}"
  if plan_text is some(text) { link.add("&plan={text}") }
  if await Clipboard.write(link) {
    linked = if plan_text is none { "these tiles" } else { "these tiles and this plan" }
    toasts.show("A link to {linked} is on your clipboard.", kind: :success)
  } else {
    toasts.show("Copy this link by hand: {link}", duration: 0s)
  }
}

pub view ShareButton() {
  <button class="ghost" on.click={await copy_link()}><Icon name={icons.link}/>"Share"</button>
}
