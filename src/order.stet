// What customers ask for.
import ./market { Cents, Flower }

pub type Count = Int where 0 <= it <= 12

// A recipe has the daisies, tulips, irises, roses and lilies that a bouquet takes.
pub table Bouquet | title: Str        | recipe: [Count; 5] {
  posy            | "Kitchen posy"    | [6, 3, 0, 0, 0]
  first_date      | "First date"      | [4, 0, 0, 3, 0]
  delft_blue      | "Delft blue"      | [4, 0, 6, 0, 0]
  get_well        | "Get well soon"   | [5, 3, 3, 0, 0]
  spring          | "Spring morning"  | [0, 7, 3, 0, 0]
  apology         | "The big apology" | [0, 0, 0, 9, 0]
  hotel           | "Hotel lobby"     | [0, 5, 3, 0, 3]
  anniversary     | "Anniversary"     | [0, 3, 0, 5, 2]
  wreath          | "Farewell wreath" | [0, 0, 3, 0, 6]
  wedding         | "Wedding arch"    | [4, 0, 0, 6, 5]
}

pub fn Bouquet.takes(self, flower: Flower) -> Count { @recipe[Int(flower)] }

// What its stems cost at their usual prices.
pub fn Bouquet.usual_dollars(self) -> Int {
  Flower.all.sum(flower => @takes(flower) * flower.dollars)
}

// Mornings are numbered from 0, and run on from one week to the next.
pub type Day = Size

// An order can be filled until the end of the morning that it's due. Of a shop's orders, one that
// came in later has a higher `arrival`.
pub data Order { bouquet: Bouquet, pay: Cents, due: Day, arrival: Int = 0 } where pay >= 0

expect Bouquet.wedding.takes(:rose) == 6 and Bouquet.wedding.takes(:tulip) == 0
expect Bouquet.wedding.usual_dollars() == 42

test "no bouquet is made of nothing" { expect each(Bouquet.all).usual_dollars() > 0 }
