// Decides which turns of a retimed cycle are still written as a bracket and colons.
import ./sheet { Cycle, Frame, Layer, Sheet, show_the_same }

// Returns the sheet's layers, with the cycles that are left in the retimed `frames`. `positions`
// has where each old frame begins in those, and then where they end.
pub fn moved(sheet: Sheet, positions: [Int], frames: [Frame]) -> List<Layer> {
  var layers = List<Layer>()
  for index, layer in sheet.layers {
    invariant layers.size == index and every i, made in layers {
      every bracket in made.cycles {
        any cycle in sheet.layers[i].cycles { is_a_turn(bracket, cycle, positions) }
      }
    }

    cycles = layer.cycles.flat_map(cycle => surviving_cycles(cycle, positions, frames, index))
    layers.push(Layer { name: layer.name, cycles })
  }

  layers
}

// Returns the brackets that can still be written for a cycle, given the retimed frames. Retiming
// may leave its turns unequal, and then only a run of equal turns at either end keeps a bracket.
fn surviving_cycles(cycle: Cycle, positions: [Int], frames: [Frame], layer: Int) -> List<Cycle> {
  require cycle.end < positions.size

  claim every bracket in result { is_a_turn(bracket, cycle, positions) }

  // Each run of equal whole turns is a cycle of its own.
  var runs = List<Cycle>()
  for turn in 0..(cycle.end - cycle.start) / cycle.period {
    first = cycle.start + turn * cycle.period
    (start, end) = (positions[first], positions[first + cycle.period])
    if start == end { continue }
    if edit runs.last() is some(run)
        and end - start == run.period
        and goes_on(run, end, frames, layer) {
      run.end = end
    } else {
      runs.push(Cycle { start, period: end - start, end })
    }
  }

  if runs.size > 1 {
    runs = [runs[0], runs[runs.size - 1]].filter(run => run.end - run.start > run.period)
  }

  // An unfinished turn joins the run that's just above it, if it matches a turn's beginning.
  start = positions[cycle.end - (cycle.end - cycle.start) % cycle.period]
  end = positions[cycle.end]
  if edit runs.last() is some(run)
      and run.end == start
      and end - start <= run.period
      and goes_on(run, end, frames, layer) {
    run.end = end
  }

  runs
}

// Whether more colons below the cycle would give the layer's frames as far as `end`.
fn goes_on(cycle: Cycle, end: Int, frames: [Frame], layer: Int) -> Bool {
  every at in cycle.end..end { show_the_same(frames[at], frames[at - cycle.period], layer) }
}

// Whether each bracket encloses exactly what became of one whole turn of a cycle in its layer.
pub spec fn brackets_enclose_turns(sheet: Sheet, copies: [Int], layers: [Layer]) -> Bool {
  positions = range_list(0, copies.size + 1).map(at => copies[..at].sum())
  layers.size == sheet.layers.size and every index, layer in layers {
    every bracket in layer.cycles {
      any cycle in sheet.layers[index].cycles { is_a_turn(bracket, cycle, positions) }
    }
  }
}

// `positions` has where each old frame begins in the revised sheet.
spec fn is_a_turn(bracket: Cycle, cycle: Cycle, positions: [Int]) -> Bool {
  cycle.end < positions.size and any first in cycle.start..=cycle.end - cycle.period {
    (first - cycle.start) % cycle.period == 0
      and bracket.start == positions[first]
      and bracket.start + bracket.period == positions[first + cycle.period]
  }
}
