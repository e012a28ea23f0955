// These tests run the real main on a simulated machine.
import server/scenarios { CommandResult, run_command }

fn with_tool(scene: fn()) { scenarios.run(main, autostart: false, scene) }

fn printed(text: Str) -> CommandResult { CommandResult { stdout: "{text}\n" } }

fn refused(message: Str) -> CommandResult {
  CommandResult { exit_code: 2, stderr: "axes: {message}\n" }
}

test "explain puts a code into words" with scenarios {
  with_tool(() => {
    expect run_command("explain RUB:m:yxz:deg") == printed("""
      RUB:m:yxz:deg is right-handed.
        +x points right
        +y points up
        +z points back
      Lengths are in meters.
      Angles are in degrees, follow the right-hand rule, and are written in the order x, y, z.
      The object turns about its own axes, which move with it:
        1. about y (yaw: a positive angle turns left)
        2. about x (pitch: a positive angle looks up)
        3. about z (roll: a positive angle leans left)
      That's the same as turning about the fixed axes z, x and then y.
      """)
    expect run_command("explain fru") == printed("""
      FRU is left-handed.
        +x points forward
        +y points right
        +z points up
      """)
  })
}

test "a bad code is refused, with the reason" with scenarios {
  with_tool(() => {
    expect run_command("explain RUD:m:yxz:deg")
      == refused(`"RUD:m:yxz:deg": y and z both lie on the up-down line`)
    expect run_command("explain RUB:yd")
      == refused(`"RUB:yd": the length unit has to be one of mm, cm, m, in, ft`)
  })
}
