import ./market { Buyer, Cart }

fn sales_to(buyer: Buyer, flower: Flower, prices: [Percent]) -> List<Sale> {
  prices.map(price => Sale { cart: Cart { flower, stems: 6, days: 2 }, buyer, price })
}

test "nobody has a belief until the player buys" {
  expect belief(each(Rival.all), :rose, sales_to(:rival(:vera), :rose, [90, 100])) is none
}

test "one wild buy fools nobody" {
  expect belief(each(Rival.all), :rose, sales_to(:you, :rose, [90, 95, 180])) == 95
}

test "two patient buys change Vera's mind, but not Piet's" {
  sales = sales_to(:you, :rose, [120, 124, 118, 122, 50, 55])
  expect belief(:vera, :rose, sales) == 55 and belief(:piet, :rose, sales) == 120
}

test "Piet remembers 15 buys" {
  habit = sales_to(:you, :rose, List.filled(30, Percent(120)))
  expect belief(:piet, :rose, habit + sales_to(:you, :rose, List.filled(7, Percent(50)))) == 120
  expect belief(:piet, :rose, habit + sales_to(:you, :rose, List.filled(8, Percent(50)))) == 50
}

test "cheap daisies don't change what Noor believes about roses" {
  sales = sales_to(:you, :rose, [120]) + sales_to(:you, :daisy, [40, 45, 50])
  expect belief(:noor, :rose, sales) == 120 and belief(:noor, :daisy, sales) == 45
  expect belief(:noor, :lily, sales) is none and belief(:vera, :rose, sales) == 45
}

test "what others pay says nothing about the player" (
  rival: Rival,
  flower: Flower,
  sales: List<Sale>,
) {
  expect belief(rival, flower, sales)
    == belief(rival, flower, sales.filter(sale => sale.buyer is :you))
}
