// What the screen shows, and what each key does.
import extra/term_ui as ui
import ./lot { Lot }
import ./market { money }

// The time that the price takes to fall by one step.
const tick = 50ms

// This runs again after every key or timer, so the state changes only inside a handler.
pub fn show(edit current: Lot) {
  price = money(current.cart.stem_price(current.price))
  ui.label("{current.cart.stems} {current.cart.flower.plural} at {price} a stem")
  if current.state is :sold(:you) { ui.label("Yours!") }
  if ui.is_pressed(:char(' '), help: "buy") { current.buy() }
  if ui.is_pressed(:char('q'), help: "quit") { ui.quit() }
  if ui.every("clock", tick) { current.tick() }
  ui.key_help()
}
