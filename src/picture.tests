import ./hexagon { Hexagon }

test "a full box of one cube is drawn with its light face on top" {
  hexagon = Hexagon { a: 1, b: 1, c: 1 }
  floor = Floor.of(hexagon, site => hexagon.full_level(site) % 2 == 1)
  expect svg(floor, "One cube") == """
    <svg xmlns="http://www.w3.org/2000/svg" width="840" height="900" viewBox="-56 -60 112 120">
    <title>One cube</title>
    <rect x="-56" y="-60" width="112" height="120" fill="#f7f3ea"/>
    <g stroke="#f7f3ea" stroke-width="2" stroke-linejoin="round">
    <g fill="#1f4a63">
    <polygon points="0,0 26,-15 26,15 0,30"/>
    </g>
    <g fill="#4fa3a5">
    <polygon points="0,0 0,30 -26,15 -26,-15"/>
    </g>
    <g fill="#f0cf8e">
    <polygon points="0,0 -26,-15 0,-30 26,-15"/>
    </g>
    </g>
    </svg>

    """
}
