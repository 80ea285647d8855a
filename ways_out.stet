// A cleanup is copied for each exit from its block, and that exit is the copy's *way out*. So a
// pause that's inside cleanups has several states, which are told apart by their *ways out*: one
// for each cleanup around the pause, innermost first.

import ./pausable { Enclosure, Step, WayOut }

// Only a labeled pause is looked up by its ways out, and only a run in the same block can be sent
// to one. That block has to be labeled, so no other step needs them.
pub fn needs_ways_out<Action: Owned + Copy>(step: Step<Action>, enclosure: Enclosure) -> Bool {
  step.label is not none or enclosure is :labeled(_)
}

// A pause's ways out while its script is being flattened. It's a linked list, so that it's small to
// move, and adding a cleanup's way out doesn't copy those of the cleanups inside it.
pub type WaysOut { outermost: Frozen<Item>? = none }

// `inner` isn't a WaysOut, since a type that holds itself takes a call to copy or drop.
type Item { way_out: WayOut, inner: Frozen<Item>? }

pub fn WaysOut.new() -> WaysOut { WaysOut {} }

// The ways out of the same pause, once it's inside one more cleanup.
pub fn WaysOut.inside(self, way_out: WayOut) -> WaysOut {
  claim result.items() == @items() + [way_out]

  WaysOut { outermost: Frozen.of(Item { way_out, inner: @outermost }) }
}

pub fn WaysOut.list(self) -> List<WayOut> {
  claim result == @items()

  var list = List<WayOut>(), rest = @outermost
  while rest is some(item) {
    decreases items_from(rest).size
    invariant items_from(rest) + list.reversed() == @items()

    list.push(item.way_out)
    rest = item.inner
  }

  list.reverse()
  list
}

pub spec fn WaysOut.items(self) -> [WayOut] { items_from(@outermost) }

spec fn items_from(outermost: Frozen<Item>?) -> [WayOut] {
  if outermost is some(item) { items_from(item.inner) + [item.way_out] } else { [] }
}
