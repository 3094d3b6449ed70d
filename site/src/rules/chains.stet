// What hangs from the magnet, and when it lets go. Everything here is in whole numbers, and knows
// nothing of where the pieces are.
import ./pieces { Percent, Piece }

part shedding_proofs

// How heavy a swing makes everything feel, as a percentage of its weight at rest.
pub type Strain = Int where 100 <= it <= 400

pub type Holder = magnet | piece(id: Size)

// `chain` has the ids of the pieces from the magnet down to this one, which comes last. `field` is
// how much of the magnet's field gets this far, and `strength` is the kilograms that the link can
// bear at full current.
pub data Link { piece: Piece, chain: List<Size>, field: Percent, strength: Int } where strength > 0

pub fn Link.holder(self) -> Holder {
  if @chain.size < 2 { :magnet } else { :piece(@chain[@chain.size - 2]) }
}

// The weight of a piece and of everything that hangs below it.
fn weight_borne(links: [Link], id: Size) -> Int {
  claim result == weight_on(links, id)

  links.sum(link => if link.chain.has(id) { link.piece.kind.weight } else { 0 })
}

spec fn weight_on(links: [Link], id: Size) -> Int {
  links.filter(link => link.chain.has(id)).sum(link => link.piece.kind.weight)
}

spec fn bears(links: [Link], link: Link, current: Percent, strain: Strain) -> Bool {
  weight_on(links, link.piece.id) * strain <= link.strength * current
}

// Each piece is iron, hangs just once, and hangs either from the magnet or from another that hangs.
spec fn is_joined_up(links: [Link]) -> Bool {
  (every link in links { link.piece.kind.has_iron })
    and (every i in 0..links.size {
      every j in 0..i { links[i].piece.id != links[j].piece.id }
    })
    and (every link in links {
      link.chain == [link.piece.id]
        or (any above in links { link.chain == above.chain + [link.piece.id] })
    })
}

// A piece on the magnet gets the whole field, and any other gets the share that its holder hands
// on. Its strength is that much of its grip.
spec fn is_fed(links: [Link], link: Link) -> Bool {
  link.strength == link.piece.kind.grip * link.field / 100
    and ((link.chain == [link.piece.id] and link.field == 100) or any above in links {
      link.chain == above.chain + [link.piece.id] and link.field == field_below(above)
    })
}

spec fn field_below(above: Link) -> Int { above.field * above.piece.kind.relay / 100 }

pub type Chains {
  pub readonly links: List<Link>,
  pub readonly current: Percent,
  pub readonly strain: Strain,
}
  claim is_joined_up(@links)
  claim every link in @links { is_fed(@links, link) }
  claim every link in @links { bears(@links, link, @current, @strain) }

pub fn Chains.new() -> Chains { Chains { links: [], current: 0, strain: 100 } }

pub fn Chains.holds(self, id: Size) -> Bool { @links.any(link => link.piece.id == id) }

// The least current at which a link bears the weight that it has now. It's over 100 if no current
// would do.
fn need(links: [Link], link: Link, strain: Strain) -> Int {
  claim result == least_current(links, link, strain)
  claim every current: Percent { (result <= current) == bears(links, link, current, strain) }

  (weight_borne(links, link.piece.id) * strain).ceil_div(link.strength)
}

// The link that a piece would make with a holder, whether or not it could bear the weight.
pub fn Chains.link_to(self, piece: Piece, holder: Holder) -> Link? {
  claim if holder == :magnet {
    (result is not none) == (piece.kind.has_iron and not @holds(piece.id))
  }

  // A hanging piece takes any loose steel, if it hands on enough of the field to bear a kilogram.
  claim if holder is :piece(id) {
    (result is not none)
      == (piece.kind.has_iron and not @holds(piece.id) and any above in @links {
        above.piece.id == id and piece.kind.grip * field_below(above) >= 100
      })
  }

  claim if result is some(link) {
    link.piece == piece and link.holder() == holder and is_fed(@links, link)
  }

  if not piece.kind.has_iron or @holds(piece.id) { return none }
  :piece(id) = holder
    else return Link { piece, chain: [piece.id], field: 100, strength: piece.kind.grip }

  above = try @links.first_where(link => link.piece.id == id)
  field = above.field * above.piece.kind.relay / 100
  strength = piece.kind.grip * field / 100
  if strength <= 0 { return none }
  Link { piece, chain: above.chain + [piece.id], field, strength }
}

// The least current at which everything would hold if this link were added.
pub fn Chains.need_with(self, added: Link) -> Int {
  links = @links + [added]
  links.map(link => need(links, link, @strain)).max() else 0
}

// Hangs a piece from a holder, unless that would overload a link. Returns whether it did.
pub fn Chains.cling(edit self, piece: Piece, holder: Holder) -> Bool {
  claim result
    == ((old self).link_to(piece, holder) is some(added) and every link in old @links + [added] {
      bears(old @links + [added], link, @current, @strain)
    })

  claim @current == old @current and @strain == old @strain
  claim if result { @holds(piece.id) and @links[..@links.size - 1] == old @links }
  claim if result {
    @links.last() is some(link) and link.piece == piece and link.holder() == holder
  }

  claim if not result { identical(self, old self) }

  link = @link_to(piece, holder) else return false
  if @need_with(link) > @current { return false }
  @links.push(link)
  true
}

// Pulls a piece off, and everything below it goes too.
pub fn Chains.cut(edit self, id: Size) {
  claim not @holds(id)
  claim @links == (old @links).filter(link => not link.chain.has(id))

  @links = without(@links, id)
}

fn without(links: [Link], id: Size) -> List<Link> {
  claim identical(result, after_losing(links, id))
  claim if is_joined_up(links) { is_joined_up(result) }
  claim if is_joined_up(links) and every link in links { is_fed(links, link) } {
    every link in result { is_fed(result, link) }
  }

  claim every other: Size { weight_on(result, other) <= weight_on(links, other) }

  links.filter(link => not link.chain.has(id))
}

spec fn least_current(links: [Link], link: Link, strain: Strain) -> Int {
  claim every current: Percent { (result <= current) == bears(links, link, current, strain) }

  (weight_on(links, link.piece.id) * strain).ceil_div(link.strength)
}

// The link that needs the most current. Of several that tie, it's the one that has hung longest.
spec fn first_to_go(links: [Link], strain: Strain) -> Link? {
  opaque

  claim (result is none) == links.is_empty()
  claim if result is some(found) {
    links.has(found) and every link in links {
      least_current(links, link, strain) <= least_current(links, found, strain)
    }
  }

  proof some_link_is_weakest(links, links, strain)

  links.first_where(link => every other in links {
    least_current(links, other, strain) <= least_current(links, link, strain)
  })
}

spec fn after_losing(links: [Link], id: Size) -> [Link] {
  links.filter(link => not link.chain.has(id))
}

// What's left once the overloaded links have gone, the weakest first, each with all that's below
// it.
pub spec fn after_shedding(links: [Link], current: Percent, strain: Strain) -> [Link] {
  decreases links.size
  claim result.size <= links.size

  weak = first_to_go(links, strain) else return links
  if bears(links, weak, current, strain) or not weak.chain.has(weak.piece.id) { return links }
  after_shedding(after_losing(links, weak.piece.id), current, strain)
}

// Whether a piece is on the magnet, could hold on alone, and has only weaker clutter hanging from
// it.
spec fn outlasts_its_clutter(links: [Link], car: Link, current: Percent, strain: Strain) -> Bool {
  car.chain == [car.piece.id]
    and car.piece.kind.weight * strain <= car.strength * current
    and every other in links {
      if other != car and other.chain.has(car.piece.id) {
        other.piece.kind.weight * strain > other.strength * least_current(links, car, strain)
      }
    }
}

// The link that a falling current would lose first.
fn weakest(links: [Link], strain: Strain) -> read Link? {
  claim result == first_to_go(links, strain)
  claim (result is none) == links.is_empty()
  claim if result is some(found) {
    links.has(found) and every link in links {
      least_current(links, link, strain) <= least_current(links, found, strain)
    }
  }

  links.max_by(link => need(links, link, strain))
}

fn shed(take links: List<Link>, current: Percent, strain: Strain) -> List<Link> {
  proved require is_joined_up(links)
  claim identical(result, after_shedding(old links, current, strain))

  loop {
    invariant is_joined_up(links)
    invariant identical(
      after_shedding(links, current, strain),
      after_shedding(old links, current, strain),
    )

    link = weakest(links, strain) else return links
    if need(links, link, strain) <= current { return links }
    prove link.chain.has(link.piece.id)
    links = without(links, link.piece.id)
  }
}

// Sets the current and the strain, and sheds the weakest link until the rest can hold. Each loss
// lightens the links above it, which may be enough to save them.
pub fn Chains.set_forces(edit self, current: Percent, strain: Strain) {
  claim @current == current and @strain == strain
  claim @links == after_shedding(old @links, current, strain)
  claim every link in @links { (old @links).has(link) }

  // A piece stays on if every link in its chain could bear all that it had.
  claim every link in old @links {
    @links.has(link) or any weak in old @links {
      link.chain.has(weak.piece.id) and not bears(old @links, weak, current, strain)
    }
  }

  // However sudden the dip, a car isn't lost for the sake of clutter that would have gone first.
  claim every car in old @links {
    if outlasts_its_clutter(old @links, car, current, strain) { @links.has(car) }
  }

  // A link that's overloaded goes if it's weaker than all that came before it, and no stronger than
  // any that came after.
  claim every i, link in old @links {
    is_weakest = every j, other in old @links {
      if j < i {
        least_current(old @links, other, strain) < least_current(old @links, link, strain)
      } else {
        least_current(old @links, other, strain) <= least_current(old @links, link, strain)
      }
    }

    if is_weakest and not bears(old @links, link, current, strain) { not @links.has(link) }
  }

  // Switching off drops everything.
  claim if current == 0 { @links.is_empty() }

  proof shedding_leaves_sound_chains(@links, current, strain)
  proof shedding_spares_what_held(@links, current, strain)
  proof shedding_takes_the_weakest(@links, current, strain)
  prove every car in @links {
    if outlasts_its_clutter(@links, car, current, strain) {
      after_shedding(@links, current, strain).has(car)
    }
  } by {
    shedding_spares_the_car(@links, car, current, strain)
  }

  self = Chains { links: shed(@links, current, strain), current, strain }
}

// A hanging piece, and the least current at which it would still hang after a dip.
pub data Flag { piece: Piece, need: Int }

// Whether a dip to this current keeps a link, and any deeper dip drops it.
spec fn falls_below(need: Int, link: Link, links: [Link], strain: Strain) -> Bool {
  opaque

  every current: Percent {
    after_shedding(links, current, strain).has(link) == (current >= need)
  }
}

// A flag for each piece, in the order that a dip would shed them. A piece that takes others down
// with it comes just before them.
pub fn Chains.flags(self) -> List<Flag> {
  decreases @links.size
  claim result.size == @links.size
  claim every link in @links {
    any flag in result { flag.piece == link.piece }
  }

  claim every flag in result {
    any link in @links {
      link.piece == flag.piece and falls_below(flag.need, link, @links, @strain)
    }
  }

  claim every i in 1..result.size { result[i - 1].need >= result[i].need }

  // No flag is above the weakest link's need, which is how the rest are known to come after it.
  claim every flag in result {
    any link in @links { flag.need <= least_current(@links, link, @strain) }
  }

  weak = weakest(@links, @strain) else return []
  needed = need(@links, weak, @strain)
  falling = @links.filter(link => link.chain.has(weak.piece.id))
  rest = Chains { ..self, links: without(@links, weak.piece.id) }
  proof the_weakest_goes_at_its_need(@links, weak, @strain)
  proof losing_splits(@links, weak.piece.id)
  prove every link in falling { falls_below(needed, link, @links, @strain) }
  prove every link in rest.links {
    every need: Int {
      falls_below(need, link, @links, @strain) == falls_below(need, link, rest.links, @strain)
    }
  }

  falling.map(link => Flag { piece: link.piece, need: needed }) + rest.flags()
}
