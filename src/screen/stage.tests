import ../game { with_shop }
import ../market { Flower, Stems }
import ../order { Order }
import ../shop { Shop }
import ../testing/pages { drawn }

test "the advice counts the stems that are needed, and names the pay of an order that they finish" {
  var shop = Shop.new()
  shop.accept(Order { bouquet: :apology, pay: 5400, due: 1 })  // 9 roses
  (flower, count, need, finishes) = each(
    (Flower.rose, 8, "You need all 8", false),
    (Flower.rose, 9, "You need all 9", true),
    (Flower.rose, 12, "You need 9 of them", true),
    (Flower.lily, 12, "You need none", false),
  )

  cart = Cart { flower, stems: Stems(count), days: 2 }
  game = with_shop(shop, [cart])
  page = drawn((edit frame) => draw(edit frame, Lot.new(cart, []), game, 0)).text()
  expect page.contains(need) and page.contains("$54.00 order") == finishes
  expect page.count(bloom(flower)) == count
}
