// The lowest total of any split, for every need, when only so many sellers may be used.
import ./costs { Costs, Need }
import ./quotes { Seller }

// The most sellers that a split may use.
pub type SellerLimit = Int where it >= 1
pub const no_limit = Int.max_value()

// Returns the lowest total of each need up to `last`, from at most `limit` of the sellers.
pub fn lowest(sellers: [Seller], limit: SellerLimit, last: Need) -> Costs {
  var stage = Stage.first(last)
  for _ in sellers { stage = stage.next(sellers, limit) }
  stage.within(limit)
}

// The lowest totals from the first `count` sellers. There's a table for each limit on how many of
// them are used, from `fewest` up. The last table also stands for all the higher limits.
pub data Stage { count: Size, fewest: Int, tables: List<Costs> } where tables.size > 0

pub fn Stage.first(last: Need) -> Stage {
  Stage { count: 0, fewest: 0, tables: [costs.with_no_quotes(last)] }
}

pub fn Stage.within(self, limit: Int) -> read Costs {
  require limit >= @fewest

  @tables[min(limit - @fewest, @tables.size - 1)]
}

// Takes in the next seller. It keeps only the limits that the later sellers can leave of `limit`,
// so there's just one table if all the sellers are allowed.
pub fn Stage.next(self, sellers: [Seller], limit: Int) -> Stage {
  require @count < sellers.size

  count = @count + 1
  fewest = max(limit - (sellers.size - count), 0)
  most = max(fewest, min(limit, @fewest + @tables.size))
  var tables = List.filled_by(most - fewest + 1, i => @with_seller(sellers[@count], fewest + i))

  // A few sellers are usually all that any need can use, however many are allowed.
  while tables.size > 1 and tables[tables.size - 1] == tables[tables.size - 2] { _ = tables.pop() }
  Stage { count, fewest, tables }
}

fn Stage.with_seller(self, seller: Seller, limit: Int) -> Costs {
  if limit == 0 { return @within(0) }
  costs.with_seller(@within(limit), @within(limit - 1), seller)
}

// About a gigabyte, as a count of costs.
const ample_room = 128_000_000

// Returns the stage with `count` sellers, to a caller that asks for them from the last to the
// first. `kept` begins with just the first stage. If there isn't room to keep them all, this keeps
// a few, and works the others out a second time.
pub fn recall(
  edit kept: List<Stage>,
  sellers: [Seller],
  limit: Int,
  count: Size,
  room: Size = ample_room,
) -> Stage {
  require count <= sellers.size

  stride = sellers.size.isqrt()
  var stage = kept.pop() else panic("the first stage is kept until it's asked for")
  while stage.count < count {
    next = stage.next(sellers, limit)
    is_small = stage.tables.size * stage.tables[0].size <= room / sellers.size
    if is_small or stage.count % stride == 0 or count - stage.count <= stride { kept.push(stage) }
    stage = next
  }

  stage
}
