// The minutes in which one person works, and sums on them. The claims all rest on `worked_by`,
// which reads like a clock that only runs while that person is at work.
import ../share/span { Minute, Span }

pub type WorkingTime { pub readonly spans: List<Span> = [] }
  // The spans are in order with gaps between them, so no minute counts twice.
  claim every i in 0..@spans.size {
    every j in i + 1..@spans.size { @spans[i].end < @spans[j].start }
  }

pub fn WorkingTime.new() -> WorkingTime { WorkingTime {} }

// Whether they work in the minute that begins at `minute`.
pub spec fn WorkingTime.works_in(self, minute: Int) -> Bool {
  any span in @spans { span.start <= minute < span.end }
}

// Adds a span after the others. If it touches the last one, as at midnight in a night shift, the
// two become one.
pub fn WorkingTime.add(edit self, span: Span) {
  require if @spans.last() is some(last) { last.end <= span.start }
  claim every minute: Minute {
    @works_in(minute) == ((old self).works_in(minute) or span.start <= minute < span.end)
  }

  if @spans.last() is some(last) and last.end == span.start {
    @spans[@spans.size - 1] = Span { start: last.start, end: span.end }
  } else {
    @spans.push(span)
  }
}

fn part_before(span: Span, moment: Minute) -> Int {
  min(max(moment, span.start), span.end) - span.start
}

spec fn worked_in(spans: [Span], moment: Minute) -> Int {
  claim result >= 0

  spans.sum(span => part_before(span, moment))
}

// How many minutes they've worked when `moment` comes.
pub spec fn WorkingTime.worked_by(self, moment: Minute) -> Int { worked_in(@spans, moment) }

// The clock gains a minute in each minute that they work, and stands still in every other.
pub proof fn runs_only_at_work(hours: WorkingTime, minute: Minute, next: Minute) {
  require next == minute + 1

  claim hours.worked_by(next) - hours.worked_by(minute)
    == (if hours.works_in(minute) { 1 } else { 0 })

  if hours.spans.find_where(span => span.start <= minute < span.end) is some(i) {
    split_at(hours, i, minute)
    split_at(hours, i, next)
    prove worked_in(hours.spans[..i], minute) == worked_in(hours.spans[..i], next)
  }
}

pub proof fn never_runs_back(hours: WorkingTime, earlier: Minute, later: Minute) {
  claim if earlier <= later { hours.worked_by(earlier) <= hours.worked_by(later) }
}

fn WorkingTime.count_worked(self, moment: Minute) -> Int {
  claim result == @worked_by(moment)

  @spans.sum(span => part_before(span, moment))
}

// This includes the moment at which they stop, when they can still send a message.
pub fn WorkingTime.is_at_work(self, moment: Minute) -> Bool {
  claim result == (@works_in(moment) or @works_in(moment - 1))

  @spans.any(span => span.start <= moment <= span.end)
}

// The first moment from `earliest` on at which they're at work.
pub fn WorkingTime.first_at_work(self, earliest: Minute) -> Minute? {
  claim if result is some(first) { first >= earliest and @is_at_work(first) }
  claim every other: Minute {
    if other >= earliest and @is_at_work(other) { result is some(first) and first <= other }
  }

  span = try @spans.first_where(it => it.end >= earliest)
  max(span.start, earliest)
}

// The last moment up to `latest` at which they're at work.
pub fn WorkingTime.last_at_work(self, latest: Minute) -> Minute? {
  claim if result is some(last) { last <= latest and @is_at_work(last) }
  claim every other: Minute {
    if other <= latest and @is_at_work(other) { result is some(last) and other <= last }
  }

  span = try @spans.last_where(it => it.start <= latest)
  min(span.end, latest)
}

// The first moment by which they've worked `total` minutes, or none if they never do.
fn WorkingTime.reaching(self, total: Int) -> Minute? {
  require total > 0
  claim if result is some(reached) { @worked_by(reached) == total and @is_at_work(reached) }
  claim every moment: Minute {
    (@worked_by(moment) >= total) == (result is some(reached) and reached <= moment)
  }

  var left = total
  for i, span in @spans {
    invariant left > 0
    invariant every moment: Minute { worked_in(@spans[..i], moment) <= total - left }
    invariant every moment: Minute {
      if i == 0 or moment >= @spans[i - 1].end { worked_in(@spans[..i], moment) == total - left }
    }

    if left <= span.end - span.start {
      prove every moment: Minute {
        so_far = worked_in(@spans[..i], moment) + part_before(span, moment)
        if moment <= span.end { @worked_by(moment) == so_far } else { @worked_by(moment) >= so_far }
      } by {
        split_at(self, i, moment)
      }

      return span.start + left
    }

    left -= span.end - span.start
  }

  none
}

// The spans after the one at `i` add nothing until it has ended.
proof fn split_at(hours: WorkingTime, i: Size, moment: Minute) {
  require i < hours.spans.size

  spec so_far = worked_in(hours.spans[..i], moment) + part_before(hours.spans[i], moment)
  claim hours.worked_by(moment) == so_far + worked_in(hours.spans[i + 1..], moment)
  claim if moment <= hours.spans[i].end { worked_in(hours.spans[i + 1..], moment) == 0 }
}

// When a reply to a message that came at `received` is sent, if it takes `minutes` of their work.
pub fn WorkingTime.finish(self, received: Minute, minutes: Size) -> Minute? {
  require minutes > 0
  claim if result is some(sent) {
    sent > received and @is_at_work(sent) and @worked_by(sent) - @worked_by(received) == minutes
  }

  claim every moment: Minute {
    @can_reply(received, moment, minutes) == (result is some(sent) and sent <= moment)
  }

  // A message that comes later is never answered sooner.
  claim every later: Minute {
    every moment: Minute {
      if later >= received and @can_reply(later, moment, minutes) {
        result is some(sent) and sent <= moment
      }
    }
  }

  prove every later: Minute {
    if later >= received { @worked_by(later) >= @worked_by(received) }
  }

  @reaching(@count_worked(received) + minutes)
}

// The latest that a message can come, if a reply that takes `minutes` is to be sent by `due`.
pub fn WorkingTime.latest_start(self, due: Minute, minutes: Size) -> Minute? {
  require minutes > 0
  claim every moment: Minute {
    @can_reply(moment, due, minutes) == (result is some(latest) and moment <= latest)
  }

  // A reply that's due sooner never lets the message come later.
  claim every sooner: Minute {
    every moment: Minute {
      if sooner <= due and @can_reply(moment, sooner, minutes) {
        result is some(latest) and moment <= latest
      }
    }
  }

  prove every sooner: Minute {
    if sooner <= due { @worked_by(sooner) <= @worked_by(due) }
  }

  to_spare = @count_worked(due) - minutes
  if to_spare < 0 { return none }

  // This is the start of the first minute that can't be spared.
  (try @reaching(to_spare + 1)) - 1
}

// The rule itself: only working minutes count toward a reply.
pub spec fn WorkingTime.can_reply(self, received: Minute, sent: Minute, minutes: Int) -> Bool {
  @worked_by(sent) - @worked_by(received) >= minutes
}

// Whether they're at work at some moment from when an answer is sent to the deadline.
pub spec fn WorkingTime.can_read(self, sent: Minute, deadline: Minute) -> Bool {
  any moment: Minute { sent <= moment <= deadline and @is_at_work(moment) }
}
