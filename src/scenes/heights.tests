// Reporting heights, and asking about them with TALLEST and CLEARS.
import server/scenarios
import ../main { with_server }
import ./helpers { send }

with scenarios

test "higher, lower and repeated reports are all acknowledged, and the highest stands" {
  with_server(() => {
    for (height, stored) in [("18.5", "18.5"), ("20", "20"), ("12", "20"), ("20", "20")] {
      expect send("crew", "REPORT ridge 340 {height}") == "OK"
      expect send("planner", "TALLEST ridge 340 340") == "HEIGHT {stored}"
    }
  })
}

test "a stretch includes its ends, and nothing beyond them or on another path" {
  with_server(() => {
    for report in ["ridge 340 18.5", "ridge 900 7", "lake 500 40"] {
      expect send("crew", "REPORT {report}") == "OK"
    }

    expect send("planner", "TALLEST ridge 0 340") == "HEIGHT 18.5"
    expect send("planner", "TALLEST RIDGE 340 900") == "HEIGHT 18.5"
    expect send("planner", "TALLEST ridge 340.001 900") == "HEIGHT 7"
    expect send("planner", "TALLEST ridge 340.001 899.999") == "HEIGHT 0"
    expect send("planner", "TALLEST mesa 0 1000") == "HEIGHT 0"
  })
}

test "a path only clears a height that's above all of its obstacles" {
  with_server(() => {
    expect send("planner", "CLEARS ridge 18.5") == "YES"
    expect send("crew", "REPORT ridge {each(0, 340, 1_000_000)} 18.5") == "OK"
    expect send("planner", "CLEARS ridge 18.499") == "NO"
    expect send("planner", "CLEARS ridge 18.5") == "NO"
    expect send("planner", "CLEARS ridge 18.501") == "YES"
  })
}
