// A Session runs the view with no terminal.

test "the price falls until Space is pressed" {
  var current = Lot.new(market.Cart { flower: :rose, stems: 8, days: 3 }, [])
  var session = ui.Session.new((80, 24)), screen = ""
  for beat in 0..20 {
    screen =
      session.render((edit provider) => with ui.View = edit provider { show(edit current) }).text()
    if beat == 10 { session.send_keys(" ") } else { session.advance(tick) }
  }

  expect screen.contains("8 roses at $5.10 a stem") and screen.contains("Yours!")
}
