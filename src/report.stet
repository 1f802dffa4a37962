// Says in words what becomes of each region.
import ./events { Event }
import ./film { Film }
import ./stage
import ./sides { Side }

// Names a region by its letter and its first cell, which a `pair` line would accept.
fn region_name(shot: Film, side: Side, index: Size) -> Text {
  region = shot.roles.regions.on(side).all[index]
  ink = shot.typed.ink(region.letter)
  first = region.cells[0]
  place = "{Char(region.letter)} at {first.x + 1},{first.y + 1}"
  if ink.label.is_empty() { place } else { "{ink.label} ({place})" }
}

pub fn caption(shot: Film, event: Event) -> Text {
  "{region_name(shot, event.kind.side, event.region)} {event.kind.name}"
}

// The number is the one on the event's mark in the strip.
fn event_line(shot: Film, index: Size) -> Text {
  event = shot.events[index]
  cell = stage.area(shot.typed).nearest(event.place)
  "{index + 1}. frame {event.frame + 1}, cell {cell.x + 1},{cell.y + 1}: {caption(shot, event)}"
}

pub fn text(shot: Film) -> Text {
  var by_hand = List<Text>(), automatic = List<Text>()
  for link in shot.roles.links {
    from = region_name(shot, :from, link.from)
    to = region_name(shot, :to, link.to)
    landmarks = shot.roles.landmarks_of(link, shot.typed.landmarks)
    labels = landmarks.map(landmark => landmark.label).filter(label => not label.is_empty())
    note = if labels.is_empty() { "" } else { ": {labels.join(", ")}" }
    edit lines = if landmarks.is_empty() { automatic } else { by_hand }
    lines.push("{from} -> {to}{note}")
  }

  "{shot.typed.figures.from.name} into {shot.typed.figures.to.name}\n"
    + section("Paired by hand", by_hand)
    + section("Matched automatically", automatic)
    + section("No partner, so it shrinks away", loner_names(shot, :from))
    + section("No partner, so it grows in", loner_names(shot, :to))
    + section(
      "What happens where",
      List.filled_by(shot.events.size, index => event_line(shot, index)),
    )
}

fn loner_names(shot: Film, side: Side) -> List<Text> {
  shot.roles.loners(side).map(index => region_name(shot, side, index))
}

fn section(heading: Str, lines: [Text]) -> Text {
  if lines.is_empty() { return "" }
  "\n{heading}\n  {lines.join("\n  ")}\n"
}
