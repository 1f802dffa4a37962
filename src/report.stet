// Says in words what becomes of each region.
import ./cast { Cast }
import ./scene { Scene }
import ./sides { Side }

// Names a region by its letter and its first cell, which a `pair` line would accept.
pub fn region_name(typed: Scene, roles: Cast, side: Side, index: Size) -> Text {
  region = roles.regions.on(side).all[index]
  ink = typed.ink(region.letter)
  first = region.cells[0]
  place = "{Char(region.letter)} at {first.x + 1},{first.y + 1}"
  if ink.label.is_empty() { place } else { "{ink.label} ({place})" }
}

pub fn text(typed: Scene, roles: Cast) -> Text {
  var by_hand = List<Text>(), automatic = List<Text>()
  for link in roles.links {
    from = region_name(typed, roles, :from, link.from)
    to = region_name(typed, roles, :to, link.to)
    landmarks = roles.landmarks_of(link, typed.landmarks)
    labels = landmarks.map(landmark => landmark.label).filter(label => not label.is_empty())
    note = if labels.is_empty() { "" } else { ": {labels.join(", ")}" }
    edit lines = if landmarks.is_empty() { automatic } else { by_hand }
    lines.push("{from} -> {to}{note}")
  }

  "{typed.figures.from.name} into {typed.figures.to.name}\n"
    + section("Paired by hand", by_hand)
    + section("Matched automatically", automatic)
    + section("No partner, so it shrinks away", loner_names(typed, roles, :from))
    + section("No partner, so it grows in", loner_names(typed, roles, :to))
}

fn loner_names(typed: Scene, roles: Cast, side: Side) -> List<Text> {
  roles.loners(side).map(index => region_name(typed, roles, side, index))
}

fn section(heading: Str, lines: [Text]) -> Text {
  if lines.is_empty() { return "" }
  "\n{heading}\n  {lines.join("\n  ")}\n"
}
