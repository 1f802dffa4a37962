// Says in words what becomes of each region.
import ./events { Event }
import ./film { Film }
import ./matching
import ./shots { Shot, Span }
import ./sides { Side }
import ./stage

// Names a region by its letter and its first cell, which a `pair` line would accept.
fn region_name(melt: Film, side: Side, index: Size) -> Text {
  claim result == name_of(melt, side, index)

  region = melt.roles.regions.on(side).all[index]
  ink = melt.move.ink(region.letter)
  first = region.cells[0]
  place = "{Char(region.letter)} at {first.x + 1},{first.y + 1}"
  if ink.label.is_empty() { place } else { "{ink.label} ({place})" }
}

pub fn caption(melt: Film, event: Event) -> Text {
  "{region_name(melt, event.kind.side, event.region)} {event.kind.name}"
}

// The number is the one on the event's mark in the strip.
fn event_line(span: Span, melt: Film, event: Event, number: Int) -> Text {
  frame = span.frame_number(event.frame)
  cell = stage.area(melt.move).nearest(event.place)
  "{number}. frame {frame}, cell {cell.x + 1},{cell.y + 1}: {caption(melt, event)}"
}

// The report has a heading for the figure's regions that are in no link, and a line for each.
pub spec fn names_loners(report: [u8], melt: Film, side: Side) -> Bool {
  loners = range_list(0, melt.roles.regions.on(side).all.size)
    .filter(index => not matching.is_linked(melt.roles.links, side, index))
  heading = if side is :from {
    "\nNo partner, so it shrinks away\n".bytes
  } else {
    "\nNo partner, so it grows in\n".bytes
  }

  loners.size == 0
    or report.contains(
      heading + loners.flat_map(index => "  ".bytes + name_of(melt, side, index) + "\n".bytes)
    )
}

spec fn name_of(melt: Film, side: Side, index: Int) -> [u8] {
  region = melt.roles.regions.on(side).all.get(index) else return []
  first = region.cells.first() else return []
  place = "{Char(region.letter)} at ".bytes
    + signed_decimal(first.x + 1)
    + ",".bytes
    + signed_decimal(first.y + 1)
  ink = melt.move.palette.get(region.letter) else return place
  if ink.label.is_empty() { place } else { ink.label.bytes + " (".bytes + place + ")".bytes }
}

pub spec fn names_all_loners(report: [u8], shot: Shot) -> Bool {
  every span in shot.spans {
    if span.action is :move(melt) {
      names_loners(report, melt, :from) and names_loners(report, melt, :to)
    }
  }
}

pub fn text(shot: Shot) -> Text {
  claim names_all_loners(result, shot)

  var all = "", earlier_events = 0
  for index, span in shot.spans {
    if index > 0 { all.add("\n") }
    all.add("{title(shot, span)}\n")
    if span.action is :move(melt) {
      all.add(sections(span, melt, earlier_events))
      earlier_events += melt.events.size
    }
  }

  all
}

pub fn title(shot: Shot, span: Span) -> Text {
  (from, to) = (span.keys.from, span.keys.to)
  action = match span.action {
    :hold(_) => "{shot.name(from)} holds"
    :move(_) => "{shot.name(from)} into {shot.name(to)}"
  }

  if shot.scene.keys is none { action } else { "{action}, frames {from.frame} to {to.frame}" }
}

fn sections(span: Span, melt: Film, earlier_events: Int) -> Text {
  claim names_loners(result, melt, :from) and names_loners(result, melt, :to)

  var by_hand = List<Text>(), automatic = List<Text>()
  for link in melt.roles.links {
    from = region_name(melt, :from, link.from)
    to = region_name(melt, :to, link.to)
    landmarks = melt.roles.landmarks_of(link, melt.move.landmarks)
    labels = landmarks.map(landmark => landmark.label).filter(label => not label.is_empty())
    note = if labels.is_empty() { "" } else { ": {labels.join(", ")}" }
    edit lines = if landmarks.is_empty() { automatic } else { by_hand }
    lines.push("{from} -> {to}{note}")
  }

  pairs = section("Paired by hand", by_hand) + section("Matched automatically", automatic)
  shrinking = lone_section(melt, :from)
  growing = lone_section(melt, :to)
  happenings = section(
    "What happens where",
    List.filled_by(
      melt.events.size,
      index => event_line(span, melt, melt.events[index], earlier_events + index + 1),
    ),
  )
  pairs + shrinking + growing + happenings
}

fn lone_section(melt: Film, side: Side) -> Text {
  claim names_loners(result, melt, side)

  heading = if side is :from {
    "No partner, so it shrinks away"
  } else {
    "No partner, so it grows in"
  }

  loners = melt.roles.loners(side)
  names = loners.map(index => region_name(melt, side, index))
  proof flat_map_same(
    names,
    name => "  ".bytes + name.bytes + "\n".bytes,
    loners,
    index => "  ".bytes + name_of(melt, side, index) + "\n".bytes,
  )
  section(heading, names)
}

fn section(heading: Str, lines: [Text]) -> Text {
  claim lines.size == 0
    or result
      == "\n".bytes
        + heading.bytes
        + "\n".bytes
        + lines.flat_map(line => "  ".bytes + line.bytes + "\n".bytes)

  if lines.is_empty() { return "" }
  var part = "\n{heading}\n"
  for line in lines { part.add("  {line}\n") }
  part
}
