// A shop's figures, in all or over one week.
import ./market { Cents }
import ./shop { Shop }

pub data Accounts {
  takings: Cents = 0,
  spent: Cents = 0,
  rent: Cents = 0,
  // Orders.
  filled: Int = 0,
  missed: Int = 0,
  // Stems. `carried_in` is how many were held at the start, and `held` is how many at the end.
  carried_in: Int = 0,
  bought: Int = 0,
  sold: Int = 0,
  wilted: Int = 0,
  held: Int = 0,
}

pub fn Accounts.profit(self) -> Cents {
  claim result + @spent == @takings

  @takings - @spent
}

pub spec fn is_balanced(books: Accounts) -> Bool {
  books.carried_in + books.bought == books.held + books.sold + books.wilted
}

pub spec fn is_total(books: Accounts, shop: Shop) -> Bool {
  books.takings == shop.takings
    and books.spent == shop.spent
    and books.rent == shop.rent
    and books.filled == shop.filled
    and books.missed == shop.missed
    and books.sold == shop.buckets.sum(bucket => bucket.sold)
    and books.wilted == shop.buckets.sum(bucket => bucket.wilted)
    and books.held == shop.buckets.sum(bucket => bucket.stems.size)
}

// Everything since the shop opened.
pub fn totals(shop: Shop) -> Accounts {
  claim is_total(result, shop) and is_balanced(result) and result.carried_in == 0

  var books = Accounts {
    takings: shop.takings,
    spent: shop.spent,
    rent: shop.rent,
    filled: shop.filled,
    missed: shop.missed,
  }

  for bucket in shop.buckets {
    books.bought += bucket.bought
    books.sold += bucket.sold
    books.wilted += bucket.wilted
    books.held += bucket.stems.size
  }

  books
}

// What has happened between two of a shop's totals.
pub fn Accounts.since(self, start: Accounts) -> Accounts {
  claim if is_balanced(self) and is_balanced(start) and @carried_in == start.carried_in {
    is_balanced(result)
  }

  claim result.takings == @takings - start.takings and result.spent == @spent - start.spent

  Accounts {
    takings: @takings - start.takings,
    spent: @spent - start.spent,
    rent: @rent - start.rent,
    filled: @filled - start.filled,
    missed: @missed - start.missed,
    carried_in: start.held,
    bought: @bought - start.bought,
    sold: @sold - start.sold,
    wilted: @wilted - start.wilted,
    held: @held,
  }
}
