// Where everything stands in the hall. From the top, that's the title, a band with the clock, the
// stage and the catalog side by side, a message, a divider and the order book.
//
// Text starts at a `_left` column, or ends just before an `_end` one.
import ../supply { carts_per_morning, orders_per_shop }

pub const text_left = 1
pub const band_row = 1
pub const message_row = 14
pub const divider_row = message_row + 1
pub const book_row = divider_row + 1

// The clock.
pub const dial_left = 2

// The stage, which has the cart and then what's said about it.
pub const stage_left = 30
pub const stage_columns = 24
pub const cart_rows = 6
pub const stems_row = band_row + cart_rows
pub const life_row = stems_row + 1
pub const cost_row = life_row + 1
pub const can_pay_row = cost_row + 1
pub const advice_row = can_pay_row + 2

// In the morning, the usual prices take the stage's place.
pub const usual_prices_row = band_row + 2
pub const first_flower_row = usual_prices_row + 2
pub const usual_prices_left = stage_left + 2
pub const flower_left = usual_prices_left + 2
pub const usual_price_left = flower_left + 10

// In the evening, its news takes the place of the clock and the stage.
pub const evening_row = band_row + 1
pub const first_news_row = evening_row + 2
pub const evening_left = 2

// The catalog. No pause or warning covers the row above it, so that one marks the last day.
pub const last_day_row = band_row
pub const catalog_row = last_day_row + 1
pub const first_cart_row = catalog_row + 1
pub const absent_row = first_cart_row + carts_per_morning
pub const catalog_left = 56
pub const pointer_left = catalog_left - 1
pub const days_heading_left = catalog_left + 9
pub const days_left = catalog_left + 11
pub const buyer_left = catalog_left + 14
pub const catalog_end = catalog_left + 23

// On the divider, the player's price is clear of the longest notice.
pub const notice_left = 2
pub const price_left = 45

// The order book, which has its headings on `book_row`, and a column for each flower.
pub const first_order_row = book_row + 1
pub const buckets_row = first_order_row + orders_per_shop
pub const wilting_row = buckets_row + 1
pub const to_buy_row = wilting_row + 1
pub const first_flower_end = 26
pub const columns_per_flower = 7
pub const pay_end = 61
pub const due_left = 63
pub const ready_left = 73

// The till and the rent go below the catalog, in the corner that the book leaves free.
pub const till_row = wilting_row
pub const rent_row = to_buy_row
