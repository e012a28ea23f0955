import server/scenarios { run_command }
import ./tool { printed, refused, with_tool }

test "explain puts a code into words" with scenarios {
  with_tool(() => {
    expect run_command("explain RUB:m:yxz:deg") == printed("""
      RUB:m:yxz:deg is right-handed.
        +x points right
        +y points up
        +z points back
      Lengths are in meters.
      Angles are in degrees, follow the right-hand rule, and are written in the order x, y, z.
      The object turns about its own axes, which move with it:
        1. about y (yaw: a positive angle turns left)
        2. about x (pitch: a positive angle looks up)
        3. about z (roll: a positive angle leans left)
      That's the same as turning about the fixed axes z, x and then y.
      """)
    expect run_command("explain fru") == printed("""
      FRU is left-handed.
        +x points forward
        +y points right
        +z points up
      """)
  })
}

test "explain gives a left-handed code's turns by the left-hand rule" with scenarios {
  with_tool(() => {
    expect run_command("explain fru:cm:zyx:deg") == printed("""
      FRU:cm:zyx:deg is left-handed.
        +x points forward
        +y points right
        +z points up
      Lengths are in centimeters.
      Angles are in degrees, follow the left-hand rule, and are written in the order x, y, z.
      The object turns about its own axes, which move with it:
        1. about z (yaw: a positive angle turns right)
        2. about y (pitch: a positive angle looks down)
        3. about x (roll: a positive angle leans left)
      That's the same as turning about the fixed axes x, y and then z.
      """)
  })
}

test "a bad code is refused, with the reason" with scenarios {
  with_tool(() => {
    expect run_command("explain RUD:m:yxz:deg")
      == refused(`"RUD:m:yxz:deg": y and z both lie on the up-down line`)
    expect run_command("explain RUB:yd")
      == refused(`"RUB:yd": the length unit has to be one of mm, cm, m, in, ft`)
    expect run_command("explain RU") == refused(`"RU": the axes need three letters, such as RUB`)
    expect run_command("explain RUX")
      == refused(`"RUX": the letter for z has to be R, L, U, D, F or B`)
    expect run_command("explain RUB:m:yxz")
      == refused(`"RUB:m:yxz": a code looks like RUB:m:yxz:deg, RUB:m or RUB`)
    expect run_command("explain RUB:m:zxz:deg") == refused(
      `"RUB:m:zxz:deg": the rotation order has to name x, y and z once each, in lower case`
    )
    expect run_command("explain RUB:m:yxz:DEG")
      == refused(`"RUB:m:yxz:DEG": the angle unit has to be deg or rad`)
  })
}
