// These tests run the real main on a simulated machine.
import server/scenarios { CommandResult, run_command }

// Mill and Docks are at the door of Grace. Ridge is 5.6 km north, and Farms is beyond everything.
const neighborhoods = """
  name,latitude,longitude,need,car_percent
  Mill,41.00,-83,100,0
  Docks,41.00,-83,300,50
  Ridge,41.05,-83,80,0
  Farms,42.00,-83,20,100
  """

const pantries = """
  name,latitude,longitude,supply
  Grace,41.00,-83,200
  Depot,45.00,-83,70
  """

fn with_tool(scene: fn()) {
  scenarios.run(
    main,
    autostart: false,
    files: [("n.csv", neighborhoods), ("p.csv", pantries)],
    scene,
  )
}

fn refusal(message: Str) -> CommandResult {
  CommandResult { exit_code: 2, stderr: "pantrymap: {message}\n" }
}

test "both files are read" with scenarios {
  with_tool(() => {
    expect run_command("n.csv p.csv") == CommandResult { stdout: "4 neighborhoods, 2 pantries\n" }
  })
}

test "a file that's missing or wrong is named" with scenarios {
  with_tool(() => {
    expect run_command("n.csv x.csv") == refusal("x.csv: no such file or folder")
    expect run_command("p.csv n.csv") == refusal("p.csv: the header has no column called need")
  })
}
