// A scene runs the real main on a simulated network, disk and clock. The scenes here are about
// starting and stopping, and scenes/ has the rest, in a file for each subject.
import tasks
import server/scenarios { checkpoint, send_sigterm, set_disk_fault, start, wait }
import ./scenes/helpers { send }

with scenarios

// Starts the server on a disk that holds `files`, and plays the scene.
pub fn with_server(files: [(Str, [u8])] = [], scene: fn()) {
  scenarios.run(main, settings: ["--listen", "127.0.0.1:8090"], files: files, scene)
}

test "heights are kept in the folder that --data names" {
  with_server(() => {
    expect send("crew", "REPORT ridge 340 18.5") == "OK"
    for (folder, stored) in [("other", "0"), ("data", "18.5")] {
      send_sigterm()
      start(["--listen", "127.0.0.1:8090", "--data", folder])
      expect send("planner-{folder}", "TALLEST ridge 340 340") == "HEIGHT {stored}"
    }
  })
}

test "a shutdown doesn't wait for an idle client" {
  with_server(() => {
    expect send("crew", "REPORT ridge 340 18.5") == "OK"
    since = checkpoint()
    send_sigterm()
    expect since.exit_codes() == [0]
    expect checkpoint().at - since.at < 1000
  })
}

test "a shutdown waits for a report that's being saved" {
  with_server(() => {
    expect send("crew", "REPORT ridge 340 5") == "OK"
    set_disk_fault(:slow(1s))
    (reply, _) = tasks.all(
      () => send("crew", "REPORT ridge 340 9"),
      () => {
        wait(100ms)
        send_sigterm()
      },
    )
    expect reply == "OK"
  })
}
