// The loaded programs follow the board, even if it's damaged or hung.
import server/scenarios { wait, write_file }
import ../rig/fake_panel { Panel }
import ../rig/machine { on_machine, post_board, start_host }

test "the loaded programs follow the board and the clock" with scenarios {
  on_machine(() => {
    post_board([("BA", 1h), ("LH", 2h)])
    panel = Panel { host: start_host() }
    expect panel.ready_airlines() == "BA LH"
    post_board([("QF", 31m), ("LH", 2h)])
    wait(6s)
    expect panel.ready_airlines() == "QF"
    wait(1m)
    expect panel.ready_airlines() == "LH"
  })
}

test "a damaged board leaves the last good one in use" with scenarios {
  on_machine(() => {
    post_board([("BA", 1h), ("LH", 3h + 1m)])
    panel = Panel { host: start_host() }
    write_file("board.json", `[{"airline": "QF", "depa`)
    wait(70s)
    expect panel.ready_airlines() == "BA LH" and panel.host.stderr().count("board: ") == 1
    post_board([("QF", 1h)])
    wait(6s)
    expect panel.ready_airlines() == "QF"
  })
}

test "bad rows are skipped, unless the board has no others" with scenarios {
  on_machine(() => {
    flight = `{"airline":"QF","canceled":null,"departs":"` + "{Clock.now() + 2h}" + `"}`
    bad_rows = `{"airline":"ZZ","departs":"TBA"},{"airline":"BA"},7`
    write_file("board.json", "[{flight},{bad_rows}]")
    panel = Panel { host: start_host() }
    wait(20s)
    expect panel.ready_airlines() == "QF" and panel.has_logged("board: skipped 3 rows")
    expect panel.host.stderr().count("board: ") == 1

    write_file("board.json", "[7]")
    wait(70s)
    expect panel.ready_airlines() == "QF" and panel.has_logged("keeping the flights")

    write_file("board.json", "[]")
    wait(20s)
    expect panel.ready_airlines() == "" and panel.has_logged("board: skipped 0 rows")
    expect panel.host.stderr().count("skipped") == 2
  })
}

test "a board whose disk has hung doesn't hold up a passenger" with scenarios {
  on_machine(() => {
    post_board([("BA", 1h)])
    var panel = Panel { host: start_host() }
    scenarios.set_disk_fault(:stalled("board.json"))
    wait(6s)
    expect panel.send("choose BA", then: 1s) == ["waiting BA", "began 1 BA"]
    scenarios.set_disk_fault(:ok)
  })
}
