import ./helpers { move_of }

test "an SVG has a path for each color, and no background unless one was chosen" {
  letters = grid.of_rows(["RR.", ".BR"])
  expect svg(move_of("R", "B").palette, letters, 10) == """
    <svg xmlns="http://www.w3.org/2000/svg" width="30" height="20" viewBox="0 0 3 2">
    <path fill="#ff0000" shape-rendering="crispEdges" d="M0 0h2v1h-2zM2 1h1v1h-1z"/>
    <path fill="#0000ff" shape-rendering="crispEdges" d="M1 1h1v1h-1z"/>
    </svg>

    """
  expect svg(move_of("R", "B", "color . #010203").palette, letters, 10)
    .contains(`fill="#010203" shape-rendering="crispEdges" d="M2 0h1v1h-1zM0 1h1v1h-1z"`)
}

test "a PPM has a square of pixels for each cell, on white unless a background was chosen" {
  (line, background) = each(("", [u8(255), 255, 255]), ("color . #010203", [u8(1), 2, 3]))
  var file = List<u8>()
  write_ppm(move_of("R", "B", line).palette, grid.of_rows(["R."]), 2, bytes => file.extend(bytes))
  row = concat([[255, 0, 0, 255, 0, 0], background, background])
  expect file == concat(["P6\n4 2\n255\n", row, row])
}

test "the player shows each frame for its own share of the loop" {
  var file = List<u8>()
  frames = [grid.of_rows(["R."]), grid.of_rows([".B"])]
  write_player(move_of("R", "B").palette, frames, 10, 3, bytes => file.extend(bytes))
  expect file.utf8_lossy() == """
    <svg xmlns="http://www.w3.org/2000/svg" width="20" height="10" viewBox="0 0 2 1">
    <g visibility="visible">
    <animate attributeName="visibility" values="hidden;visible;hidden" keyTimes="0;0;0.5" calcMode="discrete" dur="0.666666667s" repeatCount="indefinite"/>
    <path fill="#ff0000" shape-rendering="crispEdges" d="M0 0h1v1h-1z"/>
    </g>
    <g visibility="hidden">
    <animate attributeName="visibility" values="hidden;visible;hidden" keyTimes="0;0.5;1" calcMode="discrete" dur="0.666666667s" repeatCount="indefinite"/>
    <path fill="#0000ff" shape-rendering="crispEdges" d="M1 0h1v1h-1z"/>
    </g>
    </svg>

    """
}
