// Decides which regions of the first figure become which regions of the last.
import graph
import vectors { Vec3 }
import ./grid { Point }
import ./sides { Both, Side }

// What the automatic matching knows of a region. Size and place are relative to its figure, so that
// a small frog's head is like a tall prince's.
pub data Traits {
  color: Vec3<F64>,  // in Oklab, where distances follow the eye
  share: F64,        // of the figure's painted cells
  place: Point,      // from (0, 0) at the figure's top left to (1, 1) at its bottom right
}

// The index of a region in each figure. A region that's in several links splits or joins.
pub type Link = Both<Size>

// Regions that are this unlike, or more, make a worse morph than one that shrinks and one that
// grows.
const too_unlike = 2.0

// How far a piece may be from the region that it breaks off, as a fraction of the figure.
const piece_reach = 0.75

// Color by itself adds at most 1 and position at most 1.4, so neither alone rules out a match.
fn unlikeness(a: Traits, b: Traits) -> F64 {
  color = min(5.0 * (a.color - b.color).length(), 1.0)
  size = 0.2 * (a.share / b.share).ln().abs()

  // The square makes two short trips cheaper than one long one, so neighbors keep their order.
  distance = (a.place - b.place).length() / F64(2).sqrt()
  trip = distance + distance * distance

  // A region that keeps its color can be followed on a long trip, but one that doesn't can't.
  color + size + (0.7 + 1.3 * color) * trip
}

pub fn is_linked(links: [Link], side: Side, region: Int) -> Bool {
  links.any(link => link.on(side) == region)
}

// No other link has this one's region on this side.
pub spec fn is_only_link(links: [Link], side: Side, index: Int) -> Bool {
  0 <= index < links.size
    and every at, other in links { at == index or other.on(side) != links[index].on(side) }
}

// Returns the links that were made by hand, and then automatic ones between the other regions.
pub fn match_up(traits: Both<List<Traits>>, by_hand: [Link]) -> List<Link> {
  claim every link in by_hand { result.has(link) }

  // A region that was paired by hand gets no other partner.
  claim every link in result {
    by_hand.has(link) or every hand in by_hand { hand.from != link.from and hand.to != link.to }
  }

  claim every link in result {
    by_hand.has(link) or (link.from < traits.from.size and link.to < traits.to.size)
  }

  var links = List<Link>()
  for link in by_hand { links.push_unique(link) }

  free = Both.by(side => unlinked(traits.on(side).size, by_hand, side))
  var automatic = best_pairs(traits, free)
  for side in Side.all {
    invariant is_among(automatic, free)

    for part in free.on(side) {
      if is_linked(automatic, side, part) { continue }
      if whole_for(part, side, traits, automatic) is some(whole) {
        automatic.push(Both.by(end => if end == side { part } else { whole }))
      }
    }
  }

  links + automatic
}

// Lists the regions on one side that are in none of the links.
pub fn unlinked(region_count: Size, links: [Link], side: Side) -> List<Size> {
  claim every region in 0..region_count {
    result.has(region) == every link in links { link.on(side) != region }
  }

  claim every region in result { region < region_count }
  claim result == range_list(0, region_count).filter(region => not is_linked(links, side, region))

  var regions = List<Size>()
  for region in 0..region_count {
    if not is_linked(links, side, region) { regions.push(region) }
  }

  regions
}

spec fn is_among(links: [Link], free: Both<List<Size>>) -> Bool {
  every link in links { free.from.has(link.from) and free.to.has(link.to) }
}

// Pairs free regions one to one, so that their total unlikeness is the least that it can be.
fn best_pairs(traits: Both<List<Traits>>, free: Both<List<Size>>) -> List<Link> {
  claim is_among(result, free)

  // The solver pairs all that it can. With costs capped at the limit, a hopeless pair costs the
  // same as no pair, and is dropped afterward.
  var costs = List<u32>()
  for from in free.from {
    for to in free.to {
      cost = min(unlikeness(traits.from[from], traits.to[to]), too_unlike)
      costs.push(u32((cost * 1e6).to_int() else panic("an unlikeness isn't a number")))
    }
  }

  var links = List<Link>()
  for row, choice in graph.min_cost_assignment(free.from.size, free.to.size, costs) {
    column = choice else continue
    link = Link { from: free.from[row], to: free.to[Int(column)] }
    if unlikeness(traits.from[link.from], traits.to[link.to]) < too_unlike { links.push(link) }
  }

  links
}

// A region that's left over may be a piece of one on the other side: the nearest of its color that
// has size to spare for it.
fn whole_for(part: Size, side: Side, traits: Both<List<Traits>>, links: [Link]) -> Size? {
  claim if result is some(whole) {
    any link in links { link.on(side.other()) == whole }
  }

  piece = traits.on(side)[part]
  wholes = traits.on(side.other())
  var best: Size? = none, best_distance = piece_reach
  for link in links {
    index = link.on(side.other())
    whole = wholes[index]
    distance = (whole.place - piece.place).length()
    if whole.color != piece.color or distance >= best_distance { continue }

    // A region that's itself a piece of another isn't divided again.
    if links.any(other => other.on(side) == link.on(side) and other != link) { continue }

    partners = links.filter(other => other.on(side.other()) == index)
    given = partners.sum(other => traits.on(side)[other.on(side)].share)
    if given + piece.share / 2.0 < whole.share {
      best = index
      best_distance = distance
    }
  }

  best
}
