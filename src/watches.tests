import tasks
import test_tabs { css }
import server/scenarios { becomes_true, wait }
import ./exceptions
import ./helpers { ann_and_bo, disable, first_card, post_hours, time_off, wait_until, watching }
import ./main { play }

with scenarios

test "a watched deadline follows the colleague's hours, until it's removed" with test_tabs {
  play(() => {
    (ann, bo, bo_id) = ann_and_bo()
    tab = ann.open_tab("/plan/{bo_id}")
    tab.click("Watch this deadline")
    tab.type("What's it for?", "Budget")
    tab.type("Answers you need", "2")
    tab.set_network(each(:ok, :lost_reply(1)))
    tab.click("Watch")
    wait(45s)
    expect tab.texts(css(".watches :is(a, strong, .badge, small)"))
      == ["Budget", "0 of 2", "Ask by Wed 5:00 PM", "in 2d 8h", "2 answers from bo by Fri 5:00 PM"]

    for (exception, verdict) in [
      (time_off("2027-03-04"), "Ask by Tue 5:00 PM"),
      (time_off("2027-03-02", "2027-03-03"), "There's only time for 1 now"),
      (time_off("2027-03-01"), "No exchange fits now"),
    ] {
      bo.send(Server.exceptions.add(exception))
      expect becomes_true(5s, () => tab.is_visible(verdict))
    }

    wait(1s)
    tab.click("Stop watching Budget")
    expect not tab.is_visible("Budget")
  })
}

test "a watch keeps its moment when its owner moves, and says when it's too late" with test_tabs {
  play(() => {
    (ann, _, bo_id) = ann_and_bo()
    ann.send(watching("Launch", bo_id, "2027-03-02T12:00:00Z"))
    ann.send(watching("Budget", bo_id, "2027-03-01T12:00:00Z"))
    wait_until("03-01 18:00")
    post_hours(ann, "Europe/Berlin")
    tab = ann.open_tab("/")
    expect tab.texts(css(".watches strong")) == ["The deadline has passed", "No exchange fits now"]
    expect tab.is_visible("1 answer from bo by Tue 1:00 PM")
    disable(bo_id)
    expect becomes_true(5s, () => tab.is_visible("They've left the team"))
  })
}

test "a watch needs a deadline within reach, and nobody else can remove it" {
  play(() => {
    (ann, bo, bo_id) = ann_and_bo()
    expect ann.send(watching("Old", bo_id, "2027-03-01T08:59:00Z")) fails e
      and e.message == "That deadline has already passed."
    expect ann.send(Server.watches.add(bo_id, 9_000_000_000, "Far", 1)) fails e
      and e.message == "That deadline is too far ahead."

    ann.send(watching("Budget", bo_id, "2027-03-05T12:00:00Z"))
    bo.send(Server.watches.remove(first_card(ann).id))
    expect ann.send(Server.watches.mine()).size == 1
  })
}

test "a deadline that passes while it's being named isn't swapped for next Friday" with test_tabs {
  play(() => {
    (ann, _, bo_id) = ann_and_bo()
    wait_until("03-05 17:00")
    tab = ann.open_tab("/plan/{bo_id}")
    tab.click("Watch this deadline")
    tab.type("What's it for?", "Budget")
    wait(70s)
    tab.click("Watch")
    expect ann.send(Server.watches.mine()).is_empty()
    expect tab.has_text(css("dialog"), "That deadline has already passed.")
  })
}

test "only twenty watches are saved, even if more are sent at once" {
  play(() => {
    (ann, _, bo_id) = ann_and_bo()
    replies =
      tasks.map_index(22, i => ann.post_call(watching("{i}", bo_id, "2027-03-05T12:00:00Z")))
    expect replies.count(reply => reply.contains("Remove one first.")) == 2
    expect ann.send(Server.watches.mine()).size == 20
  })
}

test "the minute in which work ends is still in time, and the next one isn't" with test_tabs {
  play(() => {
    (ann, _, bo_id) = ann_and_bo()
    ann.send(watching("Launch", bo_id, "2027-03-02T12:00:00Z"))
    wait_until("03-01 17:00")
    tab = ann.open_tab("/")
    expect tab.texts(css(".verdict > *")) == ["Ask by Mon 5:00 PM", "right now"]
    expect tab.texts(css(".person .status")) == ["Back in 16h", "Working, stops in 8h"]
    expect becomes_true(70s, () => tab.is_visible("No exchange fits now"))
  })
}

test "the time that's left becomes a warning at four hours" with test_tabs {
  play(() => {
    (ann, _, bo_id) = ann_and_bo()
    ann.send(watching("Launch", bo_id, "2027-03-02T12:00:00Z"))
    (at, left, warnings) = each(("03-01 12:59", "in 4h 1m", 0), ("03-01 13:00", "in 4h", 1))
    wait_until(at)
    tab = ann.open_tab("/")
    expect tab.texts(css(".verdict > *")) == ["Ask by Mon 5:00 PM", left]
    expect tab.count(css(".verdict .badge.warning")) == warnings
  })
}
