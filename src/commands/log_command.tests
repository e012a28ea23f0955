import server/scenarios { CommandResult, run_command, write_file }
import ./tool { refused, with_tool }

// Logs that are converted

test "log converts positions and quaternions, and accounts for every column" with scenarios {
  with_tool(() => {
    write_file(
      "take.csv",
      """
        time,px,py,pz,qw,qx,qy,qz,note
        0001.500,0.10,1.60,-2.00,0.9238795,0,0.3826834,0,"start, ""take"" #1"
        0001.511,1e-3,1.6,0.0,0.5,0.5,-0.5,0.50, # blink{" "}

        """,
    )
    result = run_command("log RUB:m RUF:m take.csv position=px,py,pz quaternion=qx,qy,qz,qw")
    expect result == CommandResult {
      stdout: """
        time,px,py,pz,qw,qx,qy,qz,note
        0001.500,0.1,1.6,2,0.9238795,0,-0.3826834,0,"start, ""take"" #1"
        0001.511,0.001,1.6,0,0.5,-0.5,0.5,0.5, # blink{" "}

        """,
      stderr: """
        From RUB:m (right-handed) to RUF:m (left-handed)
        Handedness CHANGES.

        Positions
          new x =  old x   same axis, sign kept     (both point right)
          new y =  old y   same axis, sign kept     (both point up)
          new z = -old z   same axis, sign flipped  (forward is the opposite of back)
          Lengths keep their unit.

        Quaternions
          new x = -old x   same axis, sign flipped  (the handedness changes)
          new y = -old y   same axis, sign flipped  (the handedness changes)
          new z =  old z   same axis, sign kept     (the reversed axis and the change of handedness cancel)
          w keeps its value, and no digit is lost.

        Groups
          position=px,py,pz: 2 rows converted, 0 lost
          quaternion=qx,qy,qz,qw: 2 rows converted, 0 lost

        Left alone
          column 1: "time"
          column 9: "note"

        """,
    }
  })
}

test "log converts several devices, and copies those that were lost" with scenarios {
  with_tool(() => {
    write_file(
      "two.csv",
      """
        t,hx,hy,hz,yaw,pitch,roll,lx,ly,lz,rx,ry,rz
        0.00,0.07,1.6,-2,20,10,30,-0.2,1,-0.4,10,20,30
        0.01,0.07,1.6,-2,380,10,30,,,,,,

        0.02,NaN,nan,NAN, ,NaN,"",-0.25,1,0,0,90,0

        """,
    )
    groups = "position=hx,hy,hz attitude=yaw,pitch,roll position=lx,ly,lz rotation=rx,ry,rz"
    result = run_command("log RUB:m:yxz:deg FRU:cm:zyx:deg two.csv {groups}")
    expect result.exit_code == 0 and result.stderr.contains("Handedness CHANGES.")
    expect result.stdout == """
      t,hx,hy,hz,yaw,pitch,roll,lx,ly,lz,rx,ry,rz
      0.00,200,7,160,-20,-10,30,40,-20,100,30,-10,-20
      0.01,200,7,160,-380,-10,30,,,,,,

      0.02,NaN,nan,NAN, ,NaN,"",0,-25,100,0,0,-90

      """
    expect result.stderr.ends_with("""
      Attitudes (yaw, pitch and roll)
        new yaw   = -old yaw     was about y, is about z, sign flipped  (the handedness changes)
        new pitch = -old pitch   was about x, is about y, sign flipped  (the handedness changes)
        new roll  =  old roll    was about z, is about x, sign kept     (the reversed axis and the change of handedness cancel)
        On the new axes, the order yxz is zyx, which is the order that's wanted.
        Angles keep their unit.

      Groups
        position=hx,hy,hz: 2 rows converted, 1 lost
        attitude=yaw,pitch,roll: 2 rows converted, 1 lost
        position=lx,ly,lz: 2 rows converted, 1 lost
        rotation=rx,ry,rz: 2 rows converted, 1 lost

      Left alone
        column 1: "t"

      """)
  })
}

test "log reads tabs from standard input, and keeps the mark and the endings" with scenarios {
  header = "\u{feff}q x\tq y\tq z\tq w\tbattery\r\n"
  rest = "\t0,50\r\n0\t0\t0\t0\t\n0\t0\t0\t1\t1e2"
  with_tool(() => {
    result = run_command(
      "log RUB FLU - 'quaternion=q x,q y,q z,q w'",
      input: "{header}0.12345678901234567890123\t2\t-3\t-4.0{rest}",
    )
    expect result.exit_code == 0 and result.stderr.contains("battery")
    expect result.stdout == "{header}3\t-0.12345678901234567890123\t2\t-4{rest}"
  })
}

test "log reads quoted names and numbers, and says when it rounds" with scenarios {
  start = `#ns, "x", "y", "z", a, b, c, "who, what"` + "\n1700000000123456789,"
  end = `, "José, left" ` + "\n"
  with_tool(() => {
    write_file("q.csv", start + ` 1, "0.3048" , -3.048, 10, 20, 30` + end)
    result = run_command("log RUB:m:yxz:deg RUB:ft:xyz:deg q.csv rotation=a,b,c position=x,y,z")
    expect result.exit_code == 0 and result.stderr.contains("rounded")
    expect result.stdout
      == "{start}3.28083989501312,1,-10,10.6275841383,19.6834980794,26.383558427{end}"
  })
}

// Logs that are refused

test "a log that's refused gives no output" with scenarios {
  (arguments, input, message) = each(
    (
      "RUB RUF - position=head_x,head_y,head_z",
      "t,head_x,head_y,head_z\n0,1,2,3\n1,1,NaN,3\n",
      `line 3: column "head_y": expected a number such as -1.5 or 2e-3, but found "NaN"`,
    ),
    (
      "RUB RUF - position=x,y,z",
      "t,x,y,z,state\n0,1,2,3,ok\n\n1,1,2,3",
      "line 4: expected 5 cells, but found 4",
    ),
    (
      "RUB RUF - position=ax,ay,shared position=bx,by,shared",
      "ax,ay,shared,bx,by\n1,2,3,4,5\n",
      `the column "shared" is used more than once`,
    ),
    (
      "RUB:m RUF:m - rotation=a,b,c",
      "t,a,b,c\n",
      "a rotation needs an order and an angle unit in both codes, as in RUB:m:yxz:deg",
    ),
    ("RUB RUF - position=x,y,z", "x,y\n", `the header has no column "z"`),
    ("RUB RUF - position=x,y,z", "x,y,z,x\n", `the header has more than one column "x"`),
    ("RUB RUF - position=x,y,z", "", "the log's first line has to be a header"),
    ("RUB RUF missing position=x,y,z", "", `"missing": no such file or folder`),
    (
      "RUB RUF -",
      "x,y,z\n",
      "too few arguments for FROM TO FILE GROUP...: expected at least 4 (see --help)",
    ),
    (
      "RUB RUF - position=x,y",
      "x,y,z\n",
      `"position=x,y": a group looks like one of position=X,Y,Z, rotation=X,Y,Z, attitude=YAW,PITCH,ROLL, quaternion=X,Y,Z,W`,
    ),
    ("RUB RUD - position=x,y,z", "x,y,z\n", `"RUD": y and z both lie on the up-down line`),
    (
      "RUB:m RUF - quaternion=x,y,z,w",
      "x,y,z,w\n",
      "give a length unit in both codes, or in neither",
    ),
  )
  with_tool(() => {
    expect run_command("log {arguments}", input: input) == refused(message)
    expect run_command("log {arguments} --quiet", input: input) == refused(message)
  })
}

test "a log's last row may not end with CR" with scenarios {
  with_tool(() => {
    expect run_command("log RUB FLU - position=x,y,z", input: "x,y,z\r\n4,5,6\r")
      == refused("line 2: a line has to end with LF or CR LF, and not with CR alone")
  })
}

// --quiet

test "a quiet log has no account, wherever the option comes" with scenarios {
  var arguments: List<Text> = [
    "RUB:m", "FLU:cm", "take.csv", "position=px,py,pz", "quaternion=qx,qy,qz,qw",
  ]
  arguments.insert(each(0..=5), each("--quiet", "-q"))
  header = "t,px,py,pz,qx,qy,qz,qw,note\r\n"
  with_tool(() => {
    write_file(
      "take.csv",
      header
        + "0.000,0.10,1.60,-2.00,0.5,-0.5,0.5,0.5,\"start, take 1\"\r\n"
        + "0.011,NaN,NaN,NaN,0,0.3826834,0,0.9238795,\r\n",
    )
    expect run_command("log {arguments.join(" ")}") == CommandResult {
      stdout: header
        + "0.000,200,-10,160,-0.5,-0.5,-0.5,0.5,\"start, take 1\"\r\n"
        + "0.011,NaN,NaN,NaN,0,0,0.3826834,0.9238795,\r\n",
    }
  })
}

test "a quiet log still says that the handedness changes" with scenarios {
  with_tool(() => {
    expect run_command("log -q RUB RUF - position=x,y,z", input: "x,y,z\n1,2,3\n")
      == CommandResult { stdout: "x,y,z\n1,2,-3\n", stderr: "Handedness CHANGES.\n" }
  })
}

test "a quiet log may be named --quiet" with scenarios {
  with_tool(() => {
    write_file("--quiet", "t,x,y,z\n0.10,1,2,3\n")
    expect run_command("log -q RUB RUF -- --quiet position=x,y,z")
      == CommandResult { stdout: "t,x,y,z\n0.10,1,2,-3\n", stderr: "Handedness CHANGES.\n" }
  })
}

test "a quiet log still says which line is bad" with scenarios {
  with_tool(() => {
    write_file("bad.csv", "t,x,y,z\n0,1,2,3\n1,1,oops,3\n")
    expect run_command("log -q RUB FLU bad.csv position=x,y,z")
      == refused(`line 3: column "y": expected a number such as -1.5 or 2e-3, but found "oops"`)
  })
}
