// Tracing a weave into its ribbons. Every answer in the game comes from here.
import ./grid { Corner, Segment, Step }
import ./weave { Weave, retraces }

pub data Ribbon { steps: List<Step> }

pub fn Ribbon.has(self, segment: Segment) -> Bool { @steps.any(step => step.segment == segment) }

// Each step leads to the one after it, and the last leads back to the first.
pub spec fn is_closed(weave: Weave, steps: [Step]) -> Bool {
  steps.size > 0
    and weave.next(steps[steps.size - 1]) == steps[0]
    and every i in 1..steps.size { weave.next(steps[i - 1]) == steps[i] }
}

pub spec fn visits(ribbons: [Ribbon], segment: Segment) -> Int {
  ribbons.sum(ribbon => ribbon.steps.count(step => step.segment == segment))
}

spec fn once_if(condition: Bool) -> Int {
  if condition { 1 } else { 0 }
}

// A weave with its ribbons, which only `Knot.new` can make.
pub type Knot { pub readonly weave: Weave, pub readonly ribbons: List<Ribbon> }
  claim every ribbon in @ribbons { is_closed(@weave, ribbon.steps) }
  // Every segment of the weave is traced exactly once, and nothing outside it is.
  claim every segment: Segment {
    visits(@ribbons, segment) == once_if(@weave.tiles.has(segment.tile))
  }

pub fn Knot.new(take weave: Weave) -> Knot {
  claim identical(result.weave, weave)
  claim terminates

  var untraced = segments(weave), ribbons = List<Ribbon>()
  while not untraced.is_empty() {
    decreases untraced.size
    invariant every ribbon in ribbons { is_closed(weave, ribbon.steps) }
    invariant every segment: Segment {
      visits(ribbons, segment) + once_if(untraced.has(segment))
        == once_if(weave.tiles.has(segment.tile))
    }

    start = Step { segment: untraced.key_at(0), is_clockwise: true }
    ribbons.push(Ribbon { steps: follow(weave, start, edit untraced) })
  }

  Knot { weave, ribbons }
}

pub fn Knot.count(self) -> Int { @ribbons.size }

// The position in `ribbons` of the one that runs along this segment.
pub fn Knot.ribbon_at(self, segment: Segment) -> Int {
  claim 0 <= result < @ribbons.size and @ribbons[result].has(segment)

  @ribbons.find_where(ribbon => ribbon.has(segment)) else panic("the segment isn't in this weave")
}

fn segments(weave: Weave) -> Set<Segment> {
  claim every segment: Segment { result.has(segment) == weave.tiles.has(segment.tile) }

  var found = Set<Segment>()
  for tile in weave.tiles {
    invariant every segment: Segment {
      found.has(segment) == (weave.tiles.has(segment.tile) and not _rest.has(segment.tile))
    }

    found.add(Segment { tile, corner: :north_west })
    found.add(Segment { tile, corner: :north_east })
    found.add(Segment { tile, corner: :south_east })
    found.add(Segment { tile, corner: :south_west })
  }

  found
}

// The segments make up whole ribbons.
spec fn has_no_loose_end(weave: Weave, untraced: Set<Segment>) -> Bool {
  every step: Step {
    if untraced.has(step.segment) { untraced.has(weave.next(step).segment) }
  }
}

// Follows one ribbon until it comes back to its start, and crosses off its segments on the way.
fn follow(weave: Weave, start: Step, edit untraced: Set<Segment>) -> List<Step> {
  proved require untraced.has(start.segment) and has_no_loose_end(weave, untraced)
  claim is_closed(weave, result)
  claim has_no_loose_end(weave, untraced) and untraced.size < old untraced.size
  claim every segment: Segment {
    result.count(step => step.segment == segment) + once_if(untraced.has(segment))
      == once_if((old untraced).has(segment))
  }

  // Each step has only one that leads to it.
  prove every step: Step { weave.next(weave.next(step).reversed()) == step.reversed() } by {
    retraces(weave, step)
  }

  var steps: List<Step> = [start], last = start
  untraced.swap_remove(start.segment)
  loop {
    decreases untraced.size
    invariant untraced.size < old untraced.size
    invariant steps.size > 0 and steps[0] == start and steps[steps.size - 1] == last
    invariant every i in 1..steps.size { weave.next(steps[i - 1]) == steps[i] }
    invariant every segment: Segment {
      steps.count(step => step.segment == segment) + once_if(untraced.has(segment))
        == once_if((old untraced).has(segment))
    }

    // What's untraced touches the trail only at its two ends, so the trail can't run into itself
    // anywhere but at its start. Until it does, both ends lead on to something untraced.
    invariant every step: Step {
      if untraced.has(step.segment) and not untraced.has(weave.next(step).segment) {
        weave.next(step) == start or weave.next(step) == last.reversed()
      }
    }

    invariant not untraced.has(start.segment)
      and not untraced.has(last.segment)
      and start != last.reversed()
    invariant weave.next(last) == start
      or (untraced.has(weave.next(last).segment)
        and untraced.has(weave.next(start.reversed()).segment))

    last = weave.next(last)
    if last == start { return steps }
    untraced.swap_remove(last.segment)
    steps.push(last)
  }
}
