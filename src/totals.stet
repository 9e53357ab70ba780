// The lowest total of any split, for every need, when only so many sellers may be used.
import ./budgets
import ./costs { Cents, Costs, Need }
import ./quotes { Seller }
import ./tally

// The most sellers that a split may use. Where the buyer sets no limit, it's always none.
pub type SellerLimit = Int where it >= 1

// Returns the number of sellers that the search counts down from.
pub fn allowance(limit: SellerLimit?) -> SellerLimit {
  claim if limit is some(most) { result == most } else { result == Int.max_value() }

  limit else Int.max_value()
}

// Returns the lowest total of each need up to `last`, from at most `limit` of the sellers.
pub fn lowest(sellers: [Seller], limit: SellerLimit?, last: Need) -> Costs {
  claim result.size == last + 1 and budgets.prices(result, sellers, sellers.size, allowance(limit))

  allowed = allowance(limit)
  var stage = Stage.first(last)
  for count in 0..sellers.size {
    invariant stage.count == count and stage.is_right(sellers, allowed, last)

    stage = stage.next(sellers, allowed)
  }

  stage.within(allowed)
}

// The lowest totals from the first `count` sellers. There's a table for each limit on how many of
// them are used, from `fewest` up. The last table also stands for all the higher limits.
pub data Stage { count: Size, fewest: Int, tables: List<Costs> } where tables.size > 0

pub spec fn Stage.table(self, limit: Int) -> [Cents?] {
  @tables[max(min(limit - @fewest, @tables.size - 1), 0)]
}

// It has the lowest totals for each limit that the later sellers can leave of `limit`.
pub spec fn Stage.is_right(self, sellers: [Seller], limit: Int, last: Int) -> Bool {
  @count <= sellers.size
    and 0 <= @fewest <= max(limit - (sellers.size - @count), 0)
    and (every table in @tables { table.size == last + 1 })
    and every allowed in @fewest..limit + 1 {
      budgets.prices(@table(allowed), sellers, @count, allowed)
    }
}

pub fn Stage.first(last: Need) -> Stage {
  claim result.count == 0
  claim every sellers: List<Seller>, limit: Int { result.is_right(sellers, limit, last) }

  Stage { count: 0, fewest: 0, tables: [costs.with_no_quotes(last)] }
}

pub fn Stage.within(self, limit: Int) -> read Costs {
  require limit >= @fewest

  @tables[min(limit - @fewest, @tables.size - 1)]
}

// Takes in the next seller. It keeps only the limits that the later sellers can leave of `limit`,
// so there's just one table if all the sellers are allowed.
pub fn Stage.next(self, sellers: [Seller], limit: Int) -> Stage {
  require @count < sellers.size
  spec last = @tables[0].size - 1
  proved require limit >= 0 and @is_right(sellers, limit, last)
  claim result.count == @count + 1 and result.is_right(sellers, limit, last)

  count = @count + 1
  fewest = max(limit - (sellers.size - count), 0)
  most = max(fewest, min(limit, @fewest + @tables.size))
  var tables = List.filled_by(most - fewest + 1, i => @with_seller(sellers[@count], fewest + i))

  // Above `most`, a limit would be worked out from the same two tables, so it needs none of its
  // own.
  spec whole = Stage { count, fewest, tables }
  prove every allowed in fewest..limit + 1 {
    budgets.prices(whole.table(allowed), sellers, count, allowed)
  } by {
    if allowed > 0 {
      budgets.one_more_seller(
        @table(allowed),
        @table(allowed - 1),
        whole.table(allowed),
        sellers,
        @count,
        allowed,
      )
    }
  }

  // A few sellers are usually all that any need can use, however many are allowed.
  while tables.size > 1 and tables[tables.size - 1] == tables[tables.size - 2] { _ = tables.pop() }

  Stage { count, fewest, tables }
}

fn Stage.with_seller(self, seller: Seller, limit: Int) -> Costs {
  claim if limit == 0 {
    result == @table(0)
  } else {
    budgets.adds_seller(@table(limit), @table(limit - 1), result, seller)
  }

  if limit == 0 { return @within(0) }
  tally.with_seller(@within(limit), @within(limit - 1), seller)
}

// These stages are right and in order, and come before stage `end`.
pub spec fn are_kept(kept: [Stage], sellers: [Seller], limit: Int, last: Int, end: Int) -> Bool {
  (every stage in kept { stage.count < end and stage.is_right(sellers, limit, last) })
    and every later in 0..kept.size, earlier in 0..later { kept[earlier].count < kept[later].count }
}

// About a gigabyte, as a count of costs.
const ample_room = 128_000_000

// Returns the stage with `count` sellers, to a caller that asks for them from the last to the
// first. A stage can only be worked out from the one before, so `kept`, which begins empty, holds
// some of those that were passed on the way. Keeping all of them may take more than `room`, and
// keeping none would mean starting over for each seller.
pub fn recall(
  edit kept: List<Stage>,
  sellers: [Seller],
  limit: Int,
  last: Need,
  count: Size,
  room: Size = ample_room,
) -> Stage {
  require count <= sellers.size
  proved require limit >= 0 and are_kept(kept, sellers, limit, last, count + 1)
  claim result.count == count and result.is_right(sellers, limit, last)
  claim are_kept(kept, sellers, limit, last, count)

  // There's a checkpoint at every `stride` sellers, and one run of stages between two checkpoints
  // is kept at a time. That's about sellers / stride + stride stages, which is least at the square
  // root. No stage is worked out more than twice.
  stride = sellers.size.isqrt()
  var stage = kept.pop() else Stage.first(last)
  while stage.count < count {
    invariant stage.count <= count and stage.is_right(sellers, limit, last)
    invariant are_kept(kept, sellers, limit, last, stage.count)

    next = stage.next(sellers, limit)

    // A stage is kept if it fits its share of the room, if the stages after it can be worked out
    // from it again, or if it's among the next few that the caller will ask for.
    is_small = stage.tables.size * last <= room / sellers.size
    is_checkpoint = stage.count % stride == 0
    is_wanted_soon = count - stage.count <= stride
    if is_small or is_checkpoint or is_wanted_soon { kept.push(stage) }
    stage = next
  }

  stage
}
