// Says in words what becomes of each region.
import ./events { Event }
import ./film { Film }
import ./matching
import ./stage
import ./sides { Side }

// Names a region by its letter and its first cell, which a `pair` line would accept.
fn region_name(shot: Film, side: Side, index: Size) -> Text {
  claim result == name_of(shot, side, index)

  region = shot.roles.regions.on(side).all[index]
  ink = shot.typed.ink(region.letter)
  first = region.cells[0]
  place = "{Char(region.letter)} at {first.x + 1},{first.y + 1}"
  if ink.label.is_empty() { place } else { "{ink.label} ({place})" }
}

pub fn caption(shot: Film, event: Event) -> Text {
  "{region_name(shot, event.kind.side, event.region)} {event.kind.name}"
}

// The number is the one on the event's mark in the strip.
fn event_line(shot: Film, index: Size) -> Text {
  event = shot.events[index]
  cell = stage.area(shot.typed).nearest(event.place)
  "{index + 1}. frame {event.frame + 1}, cell {cell.x + 1},{cell.y + 1}: {caption(shot, event)}"
}

// The report has a heading for the figure's regions that are in no link, and a line for each.
pub spec fn names_loners(report: [u8], shot: Film, side: Side) -> Bool {
  loners = range_list(0, shot.roles.regions.on(side).all.size)
    .filter(index => not matching.is_linked(shot.roles.links, side, index))
  heading = if side is :from {
    "\nNo partner, so it shrinks away\n".bytes
  } else {
    "\nNo partner, so it grows in\n".bytes
  }

  loners.size == 0
    or report.contains(
      heading + loners.flat_map(index => "  ".bytes + name_of(shot, side, index) + "\n".bytes)
    )
}

spec fn name_of(shot: Film, side: Side, index: Int) -> [u8] {
  region = shot.roles.regions.on(side).all.get(index) else return []
  first = region.cells.first() else return []
  place = "{Char(region.letter)} at ".bytes
    + signed_decimal(first.x + 1)
    + ",".bytes
    + signed_decimal(first.y + 1)
  ink = shot.typed.palette.get(region.letter) else return place
  if ink.label.is_empty() { place } else { ink.label.bytes + " (".bytes + place + ")".bytes }
}

pub fn text(shot: Film) -> Text {
  claim names_loners(result, shot, :from) and names_loners(result, shot, :to)

  var by_hand = List<Text>(), automatic = List<Text>()
  for link in shot.roles.links {
    from = region_name(shot, :from, link.from)
    to = region_name(shot, :to, link.to)
    landmarks = shot.roles.landmarks_of(link, shot.typed.landmarks)
    labels = landmarks.map(landmark => landmark.label).filter(label => not label.is_empty())
    note = if labels.is_empty() { "" } else { ": {labels.join(", ")}" }
    edit lines = if landmarks.is_empty() { automatic } else { by_hand }
    lines.push("{from} -> {to}{note}")
  }

  pairs = "{shot.typed.figures.from.name} into {shot.typed.figures.to.name}\n"
    + section("Paired by hand", by_hand)
    + section("Matched automatically", automatic)
  shrinking = lone_section(shot, :from)
  growing = lone_section(shot, :to)
  happenings = section(
    "What happens where",
    List.filled_by(shot.events.size, index => event_line(shot, index)),
  )
  pairs + shrinking + growing + happenings
}

fn lone_section(shot: Film, side: Side) -> Text {
  claim names_loners(result, shot, side)

  heading = if side is :from {
    "No partner, so it shrinks away"
  } else {
    "No partner, so it grows in"
  }

  loners = shot.roles.loners(side)
  names = loners.map(index => region_name(shot, side, index))
  proof flat_map_same(
    names,
    name => "  ".bytes + name.bytes + "\n".bytes,
    loners,
    index => "  ".bytes + name_of(shot, side, index) + "\n".bytes,
  )
  section(heading, names)
}

fn section(heading: Str, lines: [Text]) -> Text {
  claim lines.size == 0
    or result
      == "\n".bytes
        + heading.bytes
        + "\n".bytes
        + lines.flat_map(line => "  ".bytes + line.bytes + "\n".bytes)

  if lines.is_empty() { return "" }
  var part = "\n{heading}\n"
  for line in lines { part.add("  {line}\n") }
  part
}
