import ./helpers { frog, move_in }

test "no part of the frog or the prince is taken for an outline with a gap" {
  roles = cast.of(move_in(frog.utf8_lossy()))
  side = each(Side.all)
  found = roles.regions.on(side)
  expect of(roles).on(side) == List.filled_by(found.all.size, region => found.body(region))
}
