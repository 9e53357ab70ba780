// Moves labels along a line until none overlap, keeping them in order and near what they label.

pub data Slot { wanted: F64, width: F64 }

// A run of labels that touch. `pull` adds up where each of them would have the run begin.
data Run { count: Int, width: F64, pull: F64 }

fn Run.start(self, left: F64, right: F64) -> F64 {
  max(min(@pull / F64(@count), right - @width), left)
}

// Returns the middle of each slot. They stay between `left` and `right` if they fit there.
pub fn spread(slots: [Slot], left: F64, right: F64) -> List<F64> {
  var runs = List<Run>()
  for slot in slots {
    var run = Run { count: 1, width: slot.width, pull: slot.wanted - slot.width / 2.0 }
    while runs.last() is some(before)
        and before.start(left, right) + before.width > run.start(left, right) {
      run = Run {
        count: before.count + run.count,
        width: before.width + run.width,
        pull: before.pull + run.pull - F64(run.count) * before.width,
      }

      _ = runs.pop()
    }

    runs.push(run)
  }

  var middles = List<F64>()
  for run in runs {
    var x = run.start(left, right)
    for _ in 0..run.count {
      width = slots[middles.size].width
      middles.push(x + width / 2.0)
      x += width
    }
  }

  middles
}
