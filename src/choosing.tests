// Choosing a colleague and a deadline on the page.
import random { Rng }
import test_tabs { BrowserTab, css }
import server/scenarios { TestClient, becomes_true, wait }
import ../share/day_hours { clock }
import ./helpers { ann_and_bo, day, disable, teammate, wait_until }
import ./main { play }
import ./watches

with scenarios, test_tabs

const next_friday = "date=2027-03-12&clock=17:00"

// Returns Ann and Bo's id, with Maria on the board too.
fn on_friday() -> (TestClient, Text) {
  ((ann, _, bo_id), _) = (ann_and_bo(), teammate("maria", "America/New_York"))
  wait_until("03-05 13:31")
  (ann, bo_id)
}

// The screen's heading, and the deadline in its fields.
fn shown(tab: BrowserTab) -> (Text, Text, Text) {
  (tab.texts(css("h1")).join(""), tab.value("Deadline"), tab.value("At, on your clock"))
}

fn warns_of_lost_text(tab: BrowserTab) -> Bool {
  tab.has_text(css("body"), "your text may not have been saved")
}

test "choosing a deadline and then a colleague, or going Back, warns of no lost text" {
  play(() => {
    (ann, bo_id) = on_friday()
    tab = ann.open_tab("/plan/{bo_id}?{next_friday}")
    tab.type("Deadline", "2027-03-11")
    tab.type("Colleague", "maria")
    expect shown(tab) == ("You and maria", "2027-03-11", "17:00") and not warns_of_lost_text(tab)
    tab.type("Deadline", "2027-03-10")
    tab.back()
    expect shown(tab) == ("You and bo", "2027-03-11", "17:00") and not warns_of_lost_text(tab)
  })
}

test "when a plan is taken away, a watch's title is quoted as lost, and its deadline isn't" {
  play(() => {
    ((ann, bo_id), has_title) = (on_friday(), each(false, true))
    tab = ann.open_tab("/plan/{bo_id}?{next_friday}")
    tab.type("Deadline", "2027-03-11")
    if has_title {
      tab.click("Watch this deadline")
      tab.type("What's it for?", "Budget")
    }

    disable(bo_id)
    wait(5s)
    expect tab.is_visible("That person isn't on the board.")
    expect warns_of_lost_text(tab) == has_title
    expect tab.has_text(css("body"), "Budget") == has_title
    expect not tab.has_text(css("body"), "2027-03-11")
  })
}

// ## On a slow connection

// Holds back the reply to the next request that mentions this.
fn delay(tab: BrowserTab, mention: Str) { tab.set_network(:late_reply(2s), only: mention) }

// Returns the target, as soon as it can be used.
fn ready(tab: BrowserTab, target: Str) -> Text {
  expect becomes_true(10s, () => tab.is_visible(target) and tab.is_enabled(target))
  target
}

// Watches for one answer as soon as that's offered, and returns what the dialog said.
fn watch(tab: BrowserTab) -> Text {
  tab.click(ready(tab, "Watch this deadline"))
  named = tab.texts(css("dialog hgroup")).join("")
  tab.type("What's it for?", "Budget")
  tab.click("Watch")
  named
}

test "a watch is for the date, the time or the colleague that has just been chosen" {
  (field, typed, name, due, ask_by) = each(
    ("Deadline", "2027-03-11", "bo", "Thu, Mar 11, 5:00 PM", "Wed 5:00 PM"),
    ("At, on your clock", "12:00", "bo", "Fri, Mar 12, 12:00 PM", "Thu 5:00 PM"),
    ("Colleague", "maria", "maria", "Fri, Mar 12, 5:00 PM", "Fri, Mar 12, 4:00 PM"),
  )

  play(() => {
    (ann, bo_id) = on_friday()
    tab = ann.open_tab("/plan/{bo_id}?{next_friday}")
    delay(tab, if field == "Colleague" { "with_colleague" } else { typed })
    tab.type(field, typed)
    named = watch(tab)
    wait(5s)
    expect tab.texts(css(".verdict strong")) == ["Ask by {ask_by}"]
    expect tab.texts(css(".watch small"))[0].starts_with("1 answer from {name} by ")
    expect named.contains("With {name}, by {due} on your clock.")
  })
}

test "a colleague's plan opens for the deadline that has just been chosen" {
  play(() => {
    ((ann, bo_id), is_on_board) = (on_friday(), each(true, false))
    tab = ann.open_tab(if is_on_board { "/?{next_friday}" } else { "/plan/{bo_id}?{next_friday}" })
    delay(tab, "2027-03-11")
    tab.type("Deadline", "2027-03-11")
    wait(1s)
    if is_on_board {
      tab.click(css("a.fit", showing: "maria"))
    } else {
      tab.type("Colleague", "maria")
    }

    wait(5s)
    expect shown(tab) == ("You and maria", "2027-03-11", "17:00")
  })
}

test "a deadline that's typed just after choosing a colleague isn't lost" {
  play(() => {
    (ann, bo_id) = on_friday()
    tab = ann.open_tab("/plan/{bo_id}?{next_friday}")
    delay(tab, "with_colleague")
    tab.type("Colleague", "maria")
    expect tab.value("Colleague") != bo_id
    tab.type(ready(tab, "Deadline"), "2027-03-11")
    wait(5s)
    expect shown(tab) == ("You and maria", "2027-03-11", "17:00") and not warns_of_lost_text(tab)
  })
}

test "a deadline whose plan never came is kept through more colleagues, and isn't called lost" {
  play(() => {
    (ann, bo_id) = on_friday()
    tab = ann.open_tab("/plan/{bo_id}?{next_friday}")
    delay(tab, "2027-03-11")
    tab.type("Deadline", "2027-03-11")
    delay(tab, "with_colleague")
    tab.type("Colleague", "maria")
    expect shown(tab) == ("You and bo", "2027-03-11", "17:00")
    tab.type("Colleague", "bo")
    wait(5s)
    expect shown(tab) == ("You and bo", "2027-03-11", "17:00")

    delay(tab, "2027-03-10")
    tab.type("Deadline", "2027-03-10")
    tab.press("tab")
    tab.back()
    wait(5s)
    expect shown(tab) == ("You and maria", "2027-03-11", "17:00") and not warns_of_lost_text(tab)
  })
}

test "a colleague who was chosen just before a reload isn't chosen again by going Back" {
  play(() => {
    tab = on_friday().0.open_tab("/?{next_friday}")
    tab.click(css("a.fit", showing: "bo"))
    delay(tab, "with_colleague")
    tab.type("Colleague", "maria")
    tab.reload()
    tab.back()
    wait(5s)
    expect shown(tab) == ("You and bo", "2027-03-12", "17:00")
  })
}

test "nothing can be watched once a deadline that has passed is chosen" {
  play(() => {
    (ann, bo_id) = on_friday()
    tab = ann.open_tab("/plan/{bo_id}?{next_friday}")
    delay(tab, "2027-03-04")
    tab.type("Deadline", "2027-03-04")
    expect tab.is_disabled("Watch this deadline")
    wait(5s)
    expect tab.is_visible("That deadline has already passed. Choose a later one.")
    expect not tab.is_visible("Watch this deadline") and ann.send(Server.watches.mine()).is_empty()
  })
}

test "a deadline can be watched if its time is skipped, or the address has none that reads" {
  (query, due) = each(
    ("date=2027-03-28&clock=01:30", "Sun, Mar 28, 2:00 AM"),
    ("date=soon&clock=25:00", "Fri, Mar 5, 5:00 PM"),
  )

  play(() => {
    (ann, bo_id) = on_friday()
    expect watch(ann.open_tab("/plan/{bo_id}?{query}")).contains("With bo, by {due} on your clock.")
  })
}

// ## Drawn choices

// What an entry of the tab's history should have. The board has no colleague.
data Choice { colleague: Text? = none, date: Text = "2027-03-05", clock: Text = "17:00" }

// Ann's tab, and a model of its history.
type Visit {
  ann: TestClient,
  tab: BrowserTab,
  earlier: List<Choice> = [],
  choice: Choice = Choice {},
}

// Two steps in three get a late reply, and the next step doesn't wait for it.
fn Visit.maybe_delay(self, edit rng: Rng, mention: Str) {
  if rng.below(3) > 0 {
    @tab.set_network(:late_reply(2s), only: mention, optional: true)
  }
}

// The click matters, since keys that follow Back without one are meant for the field that has gone.
fn Visit.enter(self, edit rng: Rng, field: Str, text: Str) {
  @tab.click(ready(@tab, field))
  @maybe_delay(edit rng, text)
  @tab.type(field, text)
  if rng.below(2) == 0 { @tab.press("tab") }
}

fn Visit.go_to(edit self, choice: Choice) { @earlier.push(replace(edit @choice, choice)) }

fn Visit.choose_colleague(edit self, edit rng: Rng, name: Str) {
  if @choice.colleague == name { return }
  is_on_board = @choice.colleague is none
  target = ready(@tab, if is_on_board { css("a.fit", showing: name) } else { "Colleague" })
  @maybe_delay(edit rng, "with_colleague")
  if is_on_board { @tab.click(target) } else { @tab.type(target, name) }
  @go_to(Choice { ..@choice, colleague: name })
}

fn Visit.watch(edit self) {
  name = copy @choice.colleague else return
  named = watch(@tab)
  expect becomes_true(10s, () => @tab.is_visible("Budget"))
  [card] = @ann.send(Server.watches.mine()) else panic("there isn't just one watch")
  due = card.due.local
  expect (card.colleague_name, due.date, due.time)
    == (name, day(@choice.date), clock(@choice.clock))
  expect named.contains("With {name}, by ")
  expect named.contains(", Mar {due.date.day}, {due.time.hour - 12}:00 PM on your clock.")
  @ann.send(Server.watches.remove(card.id))
  wait(1s)
  @go_to(Choice {})
}

fn Visit.take_step(edit self, edit rng: Rng) {
  match rng.below(12) {
    0..=2 => {
      @choice.date = "2027-03-{10 + rng.below(3)}"
      @enter(edit rng, "Deadline", @choice.date)
    }
    3 => {
      @choice.clock = "{14 + rng.below(4)}:00"
      @enter(edit rng, "At, on your clock", @choice.clock)
    }
    4..=6 => @choose_colleague(edit rng, ["bo", "maria"][rng.below(2)])
    7 | 8 => @watch()
    9 => {
      @choice = @earlier.pop() else return
      @tab.back()
      @check()
    }
    10 => {
      @tab.reload()
      @check()
    }
    else => {
      @tab.click("My hours")
      @tab.back()
      @check()
    }
  }
}

fn Visit.check(self) {
  wait(5s)
  heading = @choice.colleague.map(name => Text("You and {name}"))
  expect shown(@tab) == (heading else "Who can still get back to you?", @choice.date, @choice.clock)
  expect not warns_of_lost_text(@tab)
}

// Each run is a session in Chromium, which takes seconds.
type VisitSeed = u8 where it < 12

test "every screen and watch has what was chosen, with no warning, however late the replies" (
  seed: VisitSeed,
) {
  set_time_limit(10m)
  play(() => {
    (ann, _) = on_friday()
    var rng = random.new(seed), visit = Visit { ann, tab: ann.open_tab("/") }
    for _ in 0..24 { visit.take_step(edit rng) }
    visit.check()
  })
}
