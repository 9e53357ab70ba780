// A table of the lowest cost of every need, which is what the search for a split works on.

// A table has an item for each need, which is why splits have a lower limit than single orders.
pub const max_need = 1_000_000
pub type Need = Int where 1 <= it <= max_need

pub type Cents = Int where 0 <= it

// Item n is the lowest cost of n parts or more, or none if there isn't the stock.
pub type Costs = List<Cents?> where 1 <= it.size <= max_need + 1

// The table has a cost for this need, and it's within the budget.
pub spec fn is_within(table: [Cents?], need: Int, budget: Int) -> Bool {
  0 <= need < table.size and table[need] is some(cents) and cents <= budget
}

pub fn with_no_quotes(last: Need) -> Costs {
  claim result.size == last + 1 and result[0] == 0
  claim every need in 1..result.size { result[need] is none }

  List.filled_by(last + 1, need => if need == 0 { some(Cents(0)) } else { none })
}
