// What follows from shedding the weakest link first. Each lemma goes one loss at a time.
part of chains

proof fn some_link_is_weakest(links: [Link], among: [Link], strain: Strain) {
  decreases among.size
  claim among.is_empty() or any link in among {
    every other in among {
      least_current(links, other, strain) <= least_current(links, link, strain)
    }
  }

  if among.size > 0 { some_link_is_weakest(links, among[..among.size - 1], strain) }
}

proof fn losing_leaves_sound_chains(links: [Link], id: Size) {
  require is_joined_up(links)
  claim is_joined_up(after_losing(links, id))
  claim if every link in links { is_fed(links, link) } {
    every link in after_losing(links, id) { is_fed(after_losing(links, id), link) }
  }
}

proof fn losing_lightens(links: [Link], id: Size) {
  claim every other: Size {
    weight_on(after_losing(links, id), other) <= weight_on(links, other)
  }
}

proof fn shedding_leaves_sound_chains(links: [Link], current: Percent, strain: Strain) {
  require is_joined_up(links), every link in links { is_fed(links, link) }
  decreases links.size

  spec left = after_shedding(links, current, strain)
  claim is_joined_up(left)
  claim every link in left { is_fed(left, link) }
  claim every link in left { bears(left, link, current, strain) }
  claim if current == 0 { left.is_empty() }

  if first_to_go(links, strain) is some(weak) and not bears(links, weak, current, strain) {
    prove weak.chain.has(weak.piece.id)
    losing_leaves_sound_chains(links, weak.piece.id)
    shedding_leaves_sound_chains(after_losing(links, weak.piece.id), current, strain)
  }
}

proof fn shedding_adds_nothing(links: [Link], current: Percent, strain: Strain) {
  claim every link in after_shedding(links, current, strain) { links.has(link) }
}

proof fn shedding_spares_what_held(links: [Link], current: Percent, strain: Strain) {
  decreases links.size
  claim every link in after_shedding(links, current, strain) { links.has(link) }
  claim every link in links {
    after_shedding(links, current, strain).has(link) or any weak in links {
      link.chain.has(weak.piece.id) and not bears(links, weak, current, strain)
    }
  }

  shedding_adds_nothing(links, current, strain)
  if first_to_go(links, strain) is some(weak)
      and not bears(links, weak, current, strain)
      and weak.chain.has(weak.piece.id) {
    losing_lightens(links, weak.piece.id)
    shedding_spares_what_held(after_losing(links, weak.piece.id), current, strain)
  }
}

proof fn shedding_takes_the_weakest(links: [Link], current: Percent, strain: Strain) {
  require is_joined_up(links)
  claim if first_to_go(links, strain) is some(weak) and not bears(links, weak, current, strain) {
    not after_shedding(links, current, strain).has(weak)
  }

  if first_to_go(links, strain) is some(weak) {
    prove weak.chain.has(weak.piece.id)
    shedding_adds_nothing(after_losing(links, weak.piece.id), current, strain)
  }
}

proof fn shedding_spares_the_car(links: [Link], car: Link, current: Percent, strain: Strain) {
  require is_joined_up(links), links.has(car), outlasts_its_clutter(links, car, current, strain)
  decreases links.size
  claim after_shedding(links, current, strain).has(car)

  if first_to_go(links, strain) is some(weak) and not bears(links, weak, current, strain) {
    prove weak.chain.has(weak.piece.id)
    prove every other in links { other.piece.kind.weight <= weight_on(links, other.piece.id) }
    prove if weak == car {
      every other in links { other == car or not other.chain.has(car.piece.id) }
    }

    prove if weak == car { weight_on(links, car.piece.id) == car.piece.kind.weight }
    prove weak.piece.id != car.piece.id
    spec left = after_losing(links, weak.piece.id)
    losing_leaves_sound_chains(links, weak.piece.id)
    losing_lightens(links, weak.piece.id)
    prove least_current(left, car, strain) <= least_current(links, car, strain)
    shedding_spares_the_car(left, car, current, strain)
  }
}

// A dip that stops on the way ends just as one that doesn't.
pub proof fn a_sudden_dip_ends_as_a_slow_one(
  links: [Link],
  pause: Percent,
  current: Percent,
  strain: Strain,
) {
  require current <= pause
  decreases links.size
  claim after_shedding(after_shedding(links, pause, strain), current, strain)
    == after_shedding(links, current, strain)

  if first_to_go(links, strain) is some(weak)
      and not bears(links, weak, pause, strain)
      and weak.chain.has(weak.piece.id) {
    a_sudden_dip_ends_as_a_slow_one(after_losing(links, weak.piece.id), pause, current, strain)
  }
}

// The weakest link, and all below it, go just when the current is less than it needs. The rest fare
// as if those had gone already, and none of them then needs more.
proof fn the_weakest_goes_at_its_need(links: [Link], weak: Link, strain: Strain) {
  require is_joined_up(links), first_to_go(links, strain) == weak

  spec left = after_losing(links, weak.piece.id)
  claim every link in left {
    least_current(left, link, strain) <= least_current(links, weak, strain)
  }

  claim every link in links {
    every current: Percent {
      after_shedding(links, current, strain).has(link)
        == if link.chain.has(weak.piece.id) {
          current >= least_current(links, weak, strain)
        } else {
          after_shedding(left, current, strain).has(link)
        }
    }
  }

  prove weak.chain.has(weak.piece.id)
  losing_lightens(links, weak.piece.id)
  prove every link in left {
    least_current(left, link, strain) <= least_current(links, link, strain)
  }

  prove every current: Percent {
    every link in after_shedding(left, current, strain) { left.has(link) }
  } by {
    shedding_adds_nothing(left, current, strain)
  }
}

proof fn losing_splits(links: [Link], id: Size) {
  claim links.filter(link => link.chain.has(id)).size + after_losing(links, id).size == links.size
}
