// The board's drawing, with a row for each person.
import avatar { Avatar }
import icons { Icon }
import ../../src/board { Board, Presence, Row }
import ./choice
import ./track { Axis, Bar, Key, Mark, Track }
import ./words

pub view BoardRows(overview: Board) {
  live due = overview.due.local

  <div class="board">
    <div class="heading">
      <div class="hours"><Axis ticks={overview.day.ticks} day={overview.day.span}/></div>
      <small class="fit">"Before {words.moment(@due, overview.today)}"</small>
    </div>
    <ul>
      <li>
        <Person row={overview.me} name="{overview.me.name} (you)"/>
        <Hours overview={overview} row={overview.me} is_mine={true}/>
      </li>
      for row in overview.colleagues {
        <li>
          <Person row={row} name={row.name}/>
          <Hours overview={overview} row={row} is_mine={false}/>
          if overview.due.reach == :ahead { <PlanLink overview={overview} row={row}/> }
        </li>
      }
    </ul>
  </div>
  if overview.colleagues.is_empty() {
    <p class="empty">"Your colleagues will appear here once they've posted their hours."</p>
  }
  <ul class="legend">
    <Key kind={:work} is_mine={true} label="Your hours"/>
    <Key kind={:work} label="Their hours"/>
    <Key kind={:shared} label="You both work"/>
    <Key kind={:exception} label="Usual hours taken away by an exception"/>
  </ul>
}

view Person(row: Row, name: Str) {
  <div class="person">
    <Avatar name={row.name}/>
    <div>
      <strong>{name}</strong>
      <small class="place">
        "{words.moment(row.their_time, row.their_time.date)} in {words.city(row.zone_name)}"
      </small>
      <small class="status" class.success={row.presence is :working(_)}>
        {describe(row.presence)}
      </small>
    </div>
  </div>
}

fn describe(presence: Presence) -> Text {
  match presence {
    :working(minutes) => "Working, stops {words.time_left(minutes)}"
    :off(minutes) => "Back {words.time_left(minutes)}"
    :away => "Away for a month or more"
  }
}

view Hours(overview: Board, row: Row, is_mine: Bool) {
  live day = overview.day
  live together = row.shared.sum(part => part.minutes())

  <div class="hours">
    <Track day={@day} lane={row.lane} is_mine={is_mine}>
      for part in row.shared key part.start { <Bar kind={:shared} part={part} day={@day.span}/> }
      <Mark
        kind={:now}
        minute={overview.now}
        day={@day.span}
        label={if is_mine { "Now" } else { "" }}
      />
    </Track>
    <small>
      {words.hours(row.lane.work.map(work => work.stretch))}
      if @together > 0 { " · {words.work(@together)} with you" }
      for dated in row.lane.exceptions key dated.date { " · Exception on {words.day(dated.date)}" }
    </small>
  </div>
}

view PlanLink(overview: Board, row: Row) {
  <a class="fit" href={choice.plan_address(row.id, overview.due)}>
    <div>
      <span class="sr-only">"With {row.name}:"</span>
      if row.last_call is some(latest) {
        <strong>{row.exchanges.with_noun("exchange", "exchanges")}</strong>
        <small>"Ask by {words.moment(latest, overview.today)}"</small>
      } else {
        <strong class="danger">"None fit"</strong>
        <small>"See why"</small>
      }
    </div>
    <Icon name={icons.chevron_right}/>
  </a>
}
