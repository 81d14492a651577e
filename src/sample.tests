import test_tabs
import server/scenarios
import ./main { play }
import ./people { director, watcher }
import ./plays

with scenarios

test "a director loads the sample, and a watcher can't" with test_tabs {
  play(() => {
    ann = watcher("ann")
    expect not ann.open_tab("/").is_visible("Load a sample play")
    expect ann.send(Server.sample.add()) fails e and e.kind is :forbidden
    director().open_tab("/").click("Load a sample play")
    board = copy ann.send(Server.plays.list())[0]
    expect board.sections.size == 7 and board.moments.size == 12 and board.report_count() == 68
  })
}
