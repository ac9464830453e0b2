import ../game { is_same, pass_idle_week, rich_game, set_till_of }
import ../market { Buyer }
import ../testing/pages { drawn, read_row, read_rows }
import ../testing/play { by_value, let_carts_go, play_cart, play_week }
import ../testing/player { Player, down, left, right, up }

fn report(game: Game) -> Text { drawn((edit frame) => draw(edit frame, game)).text() }

fn play_carefully(edit game: Game, price: Int) {
  play_week(edit game, (now, cart) => by_value(now, cart, price))
}

// Reads a rival's belief off the page, as the player would.
fn shown_belief(page: Str, rival: Rival, flower: Flower) -> Int? {
  (row, before) = match rival {
    :vera => (16, "about ")
    :piet => (18, "about ")
    :noor => (21, "{flower.name} ")
  }

  (_, rest) = page.lines()[row].cut_text(before)
  (try rest).cut('%').0.to_int()
}

test "on Monday, each rival aims at the price that Friday's report showed" {
  var aimed = Set<Rival>()
  for seed in 0..6 {
    var game = rich_game(seed)

    // The player buys nothing in the second week, so the beliefs date from the first.
    play_carefully(edit game, 120)
    play_week(edit game, (_, _) => none)
    page = report(game)
    for _ in 0..10 {
      play_cart(edit game, none)
      :settled(ended) = game.phase else panic("the cart should have gone")
      for limit in ended.limits.filter(limit => limit.is_aimed) {
        lead = [7, 2, 4][Int(limit.rival)]
        expect shown_belief(page, limit.rival, ended.cart.flower) == limit.price - lead
        aimed.add(limit.rival)
      }
    }
  }

  expect aimed.size == 3
}

// The columns of a row that have something other than a dot on the scale.
fn marks(page: Str, row: Int) -> Set<Int> {
  var columns = Set<Int>()
  for column, char in page.lines()[row].char_list() {
    if column >= 26 and char is not '·' | ' ' { columns.add(column) }
  }

  columns
}

// The scale runs from 30% at column 26 to 180% at column 76.
fn places(prices: [Percent]) -> Set<Int> { Set.of(prices.map(price => 16 + price / 3)) }

test "beliefs go by every week so far, and the player's marks by this week alone" {
  var game = rich_game(each(1..4))
  for price in [150, 70, 0] {
    play_carefully(edit game, price)
    page = report(game)
    mine = game.sales_this_week().filter(sale => sale.buyer is :you)
    expect marks(page, 13) == places(mine.map(sale => sale.price))
    for (rival, row, label) in [
      (Rival.vera, 15, " Vera last 3 buys "),
      (Rival.piet, 17, " Piet last 15 buys "),
      (Rival.noor, 19, " Noor last 3 of each kind "),
    ] {
      expect page.lines()[row].starts_with(label)
      expect marks(page, row)
        == places(Flower.all.filter_map(flower => belief(rival, flower, game.sales)))
      for flower in Flower.all {
        expect shown_belief(page, rival, flower)
          == belief(rival, flower, game.sales).map(held => Int(held))
      }
    }
  }
}

fn figures(game: Game, buyer: Buyer) -> Text {
  week = game.this_week(buyer)
  shop = game.shop(buyer)
  "{name(buyer)} {week.filled} {week.missed} {money(week.takings)} {money(week.spent)}"
    + " {signed(week.takings - week.spent)} {signed(shop.takings - shop.spent)}"
    + " {money(20_00 + 20_00 * game.week())} {money(shop.till)}"
}

test "the table ranks every florist's figures, and only the best week is called a win" {
  var outcomes = Set<Bool>()
  for seed in 0..4 {
    var game = rich_game(seed), wins = 0
    for week in 1..=3 {
      play_carefully(edit game, 120)
      page = report(game)
      ranked =
        buyers.sorted_by(buyer => game.this_week(buyer).spent - game.this_week(buyer).takings)
      expect read_rows(page, 5, 4) == ranked.map(buyer => figures(game, buyer))

      mine = game.this_week(:you)
      expect page.lines()[2].contains(money(mine.profit().abs()))
      expect page.contains("{mine.carried_in} carried in + {mine.bought} bought = {mine.sold} sold")
      expect page.contains("sold + {mine.wilted} wilted + {mine.held} held")

      is_win = buyers[1..].all(other => game.this_week(other).profit() < mine.profit())
      if is_win { wins += 1 }
      expect page.contains("won the week!") == is_win
        and page.contains("Weeks won: {wins} of {week}")
      outcomes.add(is_win)
    }
  }

  expect outcomes.size == 2
}

test "where Noor's marks fall together, the scale says how many there are" {
  // The first three carts are tulips, roses and irises. One column covers 168% to 170%.
  (prices, shown) = each(
    ([Percent(171), 170, 167], "✤@Ψ"),
    ([Percent(171), 170, 168], "·2Ψ"),
    ([Percent(169), 169, 169], "·3·"),
  )

  var game = Game.new(1)
  for price in prices { play_cart(edit game, price) }
  play_week(edit game, (_, _) => none)
  page = report(game)
  expect page.lines()[19].ends_with("··{shown}···")
  expect page.contains("a number marks several") == (shown != "✤@Ψ")
  for at, flower in [Flower.tulip, :rose, :iris] {
    expect shown_belief(page, :noor, flower) == Int(prices[at])
  }
}

test "the report says which rivals are out, and that they paid no rent" {
  var game = Game.new(1)
  set_till_of(edit game, :rival(:vera), 39_99)
  set_till_of(edit game, :rival(:noor), 99_99)
  for _ in 0..2 { pass_idle_week(edit game) }
  rows = read_rows(report(game), 4, 6)
  expect rows[0] == "orders missed takings spent profit all weeks rent till"
  expect rows[1].starts_with("You") and rows[1].ends_with(" $60.00 $0.00")
  expect rows[3].starts_with("Noor") and rows[3].ends_with(" none $59.99")
  expect rows[4].starts_with("Vera") and rows[4].ends_with(" none $39.99")
  expect rows[5] == "Out of business: Vera in week 1, Noor in week 2"
}

test "the week's report shows the profit, the stems and each rival's belief" {
  // The first three carts are 9 tulips, 5 roses and 5 irises, which fill no order.
  var player = Player.in_game(rich_game(1))
  for steps in [0, 20, 10] {
    player.wait_for_clock()
    player.wait(steps)
    player.press(" ")
  }

  player.finish_week()
  expect player.screen.contains("You lost $73.40.")
  expect player.screen.contains("0 carried in + 19 bought = 0 sold + 19 wilted + 0 held")
  expect player.screen.count("You jump in at about 170%.") == 2
  expect ["tulip 180%", "rose 160%", "iris 170%"].all(note => player.screen.contains(note))

  player.press("c")
  expect player.screen.contains("Week 2 of 4, Monday") and player.screen.contains("This week $0.00")
}

test "what Vera and Piet think of the player changes at 135% and at 100%" {
  (price, vera, piet) = each(
    (135, "You simply can't help yourself.", "The growers must love you."),
    (134, "A touch eager, lately.", "Young folk are always in a hurry."),
    (100, "A touch eager, lately.", "Young folk are always in a hurry."),
    (99, "You do like to keep a girl waiting.", "A steady hand."),
  )

  var player = Player(seed: 179)
  player.buy_next_cart_at(price)
  player.finish_week()
  expect read_row(player.screen, 16) == "“You jump in at about {price}%. {vera}”"
  expect read_row(player.screen, 18) == "“You jump in at about {price}%. {piet}”"
}

test "rivals have no beliefs about a player who never buys" {
  var player = Player()
  player.finish_week()
  expect player.screen.count("I've never seen you buy") == 3
  expect player.screen.contains("You made a profit of $0.00.")
}

test "a player who can't pay the rent pays nothing, and has lost the season" {
  var player = Player(seed: 179)
  player.buy_carts([1, 3])
  player.finish_week()
  expect player.screen.contains("You lost $72.00.")
  expect player.report_row() == "-$72.00 -$72.00 none $28.00"
  expect player.screen.contains("You can't pay the rent of $40.00, so you're out of business.")
  player.press("c")
  expect player.screen.contains("You lost the season.")
}

test "a player who buys nothing pays two rents, and goes out in the third week" (seed: u32) {
  var game = Game.new(Int(seed))
  for row in ["$0.00 $0.00 $40.00 $60.00", "$0.00 $0.00 $60.00 $0.00"] {
    play_week(edit game, (_, _) => none)
    player = Player.in_game(game)
    expect player.report_row() == row and not player.screen.contains("you're out")
  }

  while game.phase is not :rolling_in(_) { game.advance() }
  expect Player.in_game(game).screen.contains("You can't afford it")
  play_week(edit game, (_, _) => market.lowest_price)
  var last = Player.in_game(game)
  expect game.week() == 3 and game.player.spent == 0 and last.screen.contains("you're out")
  last.press("c")
  expect last.screen.contains("You lost the season.")
}

test "Enter leaves the week's report where it is, even after a restart, and C goes on" {
  var before = Player(seed: 179)
  before.wait_for_friday_evening()
  before.press("\r\r\r")
  expect before.screen.contains("The end of week 1") and before.report_row().ends_with("$60.00")
  expect before.screen.lines()[23].starts_with(" C start the next week")

  before.press("qq")
  var player = before.restarted()
  player.press("\r\r")
  expect player.screen.contains("The end of week 1")
  player.press(each("cc", "CC"))
  expect player.screen.contains("Week 2 of 4, Monday") and player.app.game.phase is :morning
}

// The evening before a report: an ordinary one, the fourth, or one in which the player goes out.
fn friday_evening(week: Int, till: Int) -> Game {
  var game = rich_game(7)
  let_carts_go(edit game, now => now.today == week * 5 - 1 and now.phase is :evening(_))
  set_till_of(edit game, :you, till)
  game
}

fn every_key() -> List<Text> {
  List.filled_by(95, at => "{Char(u8(32 + at))}") + ["\r", "\t", "\x7f", up, down, left, right]
}

test "no key that's held down takes the player past a report or the last screen" {
  (week, till) = each((1, 100_00), (4, 100_00), (2, 0))
  var game = friday_evening(week, till)

  // Neither screen can be brought back, so the key that leads to one mustn't also leave it.
  for _ in 0..if week == 1 { 1 } else { 2 } {
    var next = copy game, leading = List<Text>()
    next.advance()
    for key in every_key() {
      var player = Player.in_game(game)
      player.press(key.repeat(4))
      if is_same(player.app.game, game) { continue }
      expect is_same(player.app.game, next)
      leading.push(if key == "\r" { "Enter" } else { key.upper_ascii() })
    }

    // The bottom line names the one key that goes on.
    named = Player.in_game(game).screen.lines()[23].words().first()
    expect not leading.is_empty() and leading.all(key => named == key)
    game = next
  }
}

test "C does nothing except on a report, and Ctrl-C quits there without going on" {
  var game = rich_game(7)
  while game.today < 5 {
    for start in ["", "p", "h"] {
      if game.phase is :week_over and start == "" { continue }
      var player = Player.in_game(game)
      player.press(start)
      before = copy player.screen
      player.press("cC")
      expect player.screen == before and is_same(player.app.game, game)
    }

    if game.phase is :week_over {
      var player = Player.in_game(game)
      player.press("\x03")
      expect player.session.has_quit() and is_same(player.app.game, game)
    }

    if game.phase is :bidding(_) { game.let_go() } else { game.advance() }
  }
}
