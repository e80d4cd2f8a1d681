// What it means for one pouch to be inside another at any depth. Only claims use this, and it looks
// outward from the inner pouch, where the ledger's code looks inward.
import idmap { Groups, Id }
import ./pouches { Pouch, Pouches }

// A pouch's owner is the one that it's directly inside.
pub type Nesting = Groups<Pouch, Pouch>

// True if the pouch is `top`, or is inside it at any depth.
pub spec fn is_within(nesting: Nesting, id: Id<Pouch>, top: Id<Pouch>) -> Bool {
  opaque
  any depth: Depth { reaches(nesting, id, top, depth.levels) }
}

// No pouch is inside itself, at any depth.
pub spec fn has_no_loop(nesting: Nesting) -> Bool {
  opaque
  every id: Id<Pouch> {
    if nesting.owner_of(id) is some(outer) { not is_within(nesting, outer, id) }
  }
}

// Unlike a plain Int, this has no upper limit.
spec data Depth { levels: Int }

spec fn reaches(nesting: Nesting, id: Id<Pouch>, top: Id<Pouch>, levels: Int) -> Bool {
  decreases levels

  if levels <= 0 { return id == top }
  nesting.owner_of(id) is some(outer) and reaches(nesting, outer, top, levels - 1)
}

// ## Lemmas

proof fn within_if_reached(nesting: Nesting, id: Id<Pouch>, top: Id<Pouch>, depth: Depth) {
  claim if reaches(nesting, id, top, depth.levels) { is_within(nesting, id, top) }
}

pub proof fn look_outward(nesting: Nesting, id: Id<Pouch>, top: Id<Pouch>) {
  claim is_within(nesting, id, top)
    == (id == top or (nesting.owner_of(id) is some(outer) and is_within(nesting, outer, top)))

  within_if_reached(nesting, id, top, Depth { levels: 0 })
  if nesting.owner_of(id) is some(outer) {
    prove every depth: Depth {
      if reaches(nesting, outer, top, depth.levels) { is_within(nesting, id, top) }
    } by {
      within_if_reached(nesting, id, top, Depth { levels: max(depth.levels, 0) + 1 })
    }

    prove every depth: Depth {
      if id != top and reaches(nesting, id, top, depth.levels) { is_within(nesting, outer, top) }
    } by {
      within_if_reached(nesting, outer, top, Depth { levels: depth.levels - 1 })
    }
  }
}

// For a loop that walks outward from `id`, and is about to move from `around` to `outer`. It's
// still around `id` afterward, and it has passed over no pouch that is.
pub proof fn step_outward(nesting: Nesting, id: Id<Pouch>, around: Id<Pouch>, outer: Id<Pouch>) {
  require is_within(nesting, id, around) and nesting.owner_of(around) == outer
  claim is_within(nesting, id, outer)
  claim every other: Id<Pouch> {
    is_within(nesting, around, other) == (around == other or is_within(nesting, outer, other))
  }

  look_outward(nesting, outer, outer)
  within_is_transitive(nesting, id, around, outer)
}

// A list that has all that's directly inside its pouches has all that's inside them.
pub proof fn has_all_within(nesting: Nesting, found: [Id<Pouch>], top: Id<Pouch>) {
  require found.has(top)
  require every id: Id<Pouch> {
    if nesting.owner_of(id) is some(outer) and found.has(outer) { found.has(id) }
  }

  claim every id: Id<Pouch> {
    if is_within(nesting, id, top) { found.has(id) }
  }

  prove every id: Id<Pouch> {
    every depth: Depth {
      if reaches(nesting, id, top, depth.levels) { found.has(id) }
    }
  } by {
    has_all_reached(nesting, found, id, top, depth.levels)
  }
}

proof fn has_all_reached(
  nesting: Nesting,
  found: [Id<Pouch>],
  id: Id<Pouch>,
  top: Id<Pouch>,
  levels: Int,
) {
  require found.has(top) and reaches(nesting, id, top, levels)
  require every each: Id<Pouch> {
    if nesting.owner_of(each) is some(outer) and found.has(outer) { found.has(each) }
  }

  decreases levels
  claim found.has(id)

  if levels > 0 and nesting.owner_of(id) is some(outer) {
    has_all_reached(nesting, found, outer, top, levels - 1)
  }
}

// True if whatever is directly inside a pouch that's no longer sealed is in quarantine.
pub spec fn quarantines_inward(nesting: Nesting, pouches: Pouches) -> Bool {
  every id: Id<Pouch> {
    if nesting.owner_of(id) is some(outer) and pouches.get(outer)?.condition is not some(:sealed) {
      pouches.get(id)?.condition is some(:quarantined(_))
    }
  }
}

pub proof fn quarantined_within(nesting: Nesting, pouches: Pouches, id: Id<Pouch>, top: Id<Pouch>) {
  require quarantines_inward(nesting, pouches)
  claim if id != top
      and is_within(nesting, id, top)
      and pouches.get(top)?.condition is not some(:sealed) {
    pouches.get(id)?.condition is some(:quarantined(_))
  }

  prove every depth: Depth {
    if id != top
        and reaches(nesting, id, top, depth.levels)
        and pouches.get(top)?.condition is not some(:sealed) {
      pouches.get(id)?.condition is some(:quarantined(_))
    }
  } by {
    quarantined_if_reached(nesting, pouches, id, top, depth.levels)
  }
}

proof fn quarantined_if_reached(
  nesting: Nesting,
  pouches: Pouches,
  id: Id<Pouch>,
  top: Id<Pouch>,
  levels: Int,
) {
  require quarantines_inward(nesting, pouches) and reaches(nesting, id, top, levels)
  require pouches.get(top)?.condition is not some(:sealed)
  decreases levels
  claim id == top or pouches.get(id)?.condition is some(:quarantined(_))

  if levels > 0 and nesting.owner_of(id) is some(outer) {
    quarantined_if_reached(nesting, pouches, outer, top, levels - 1)
  }
}

// True if each pouch that's inside another in `now` was there in `was`, or is `inner` in `outer`.
pub spec fn adds_only(now: Nesting, was: Nesting, inner: Id<Pouch>, outer: Id<Pouch>) -> Bool {
  every id: Id<Pouch> {
    now.owner_of(id) is none
      or now.owner_of(id) == was.owner_of(id)
      or (id == inner and now.owner_of(id) == outer)
  }
}

pub proof fn nesting_makes_no_loop(now: Nesting, was: Nesting, inner: Id<Pouch>, outer: Id<Pouch>) {
  require has_no_loop(was) and adds_only(now, was, inner, outer)
  require not is_within(was, outer, inner)
  claim has_no_loop(now)

  prove every id: Id<Pouch> {
    every depth: Depth {
      if now.owner_of(id) is some(around) { not reaches(now, around, id, depth.levels) }
    }
  } by {
    if now.owner_of(id) is some(around) {
      reaches_after_nesting(now, was, inner, outer, around, id, depth.levels)
      look_outward(was, id, inner)
      within_is_transitive(was, outer, id, inner)
    }
  }
}

proof fn reaches_after_nesting(
  now: Nesting,
  was: Nesting,
  inner: Id<Pouch>,
  outer: Id<Pouch>,
  id: Id<Pouch>,
  top: Id<Pouch>,
  levels: Int,
) {
  require adds_only(now, was, inner, outer)
  decreases levels
  claim if reaches(now, id, top, levels) {
    is_within(was, id, top) or (is_within(was, id, inner) and is_within(was, outer, top))
  }

  look_outward(was, id, top)
  if levels > 0 and now.owner_of(id) is some(around) {
    reaches_after_nesting(now, was, inner, outer, around, top, levels - 1)
  }
}

pub proof fn within_is_transitive(
  nesting: Nesting,
  id: Id<Pouch>,
  middle: Id<Pouch>,
  top: Id<Pouch>,
) {
  claim if is_within(nesting, id, middle) and is_within(nesting, middle, top) {
    is_within(nesting, id, top)
  }

  prove every depth: Depth {
    if reaches(nesting, id, middle, depth.levels) and is_within(nesting, middle, top) {
      is_within(nesting, id, top)
    }
  } by {
    reaches_further(nesting, id, middle, top, depth.levels)
  }
}

proof fn reaches_further(
  nesting: Nesting,
  id: Id<Pouch>,
  middle: Id<Pouch>,
  top: Id<Pouch>,
  levels: Int,
) {
  require reaches(nesting, id, middle, levels) and is_within(nesting, middle, top)
  decreases levels
  claim is_within(nesting, id, top)

  look_outward(nesting, id, top)
  if levels > 0 and nesting.owner_of(id) is some(outer) {
    reaches_further(nesting, outer, middle, top, levels - 1)
  }
}

pub proof fn unpacking_makes_no_loop(now: Nesting, was: Nesting) {
  require has_no_loop(was)
  require every id: Id<Pouch> {
    now.owner_of(id) is none or now.owner_of(id) == was.owner_of(id)
  }

  claim has_no_loop(now)

  prove every id: Id<Pouch> {
    every depth: Depth {
      if now.owner_of(id) is some(around) { not reaches(now, around, id, depth.levels) }
    }
  } by {
    if now.owner_of(id) is some(around) {
      reaches_after_nesting(now, was, id, around, around, id, depth.levels)
    }
  }
}
