// Pairs one device's submits with its completions, and keeps its histogram.
import ./histogram { Histogram, Nanoseconds }
import ./measuring { Measuring, Mode }

pub type Kind = submit | complete

// Where a record is: its line in the whole trace, and its time.
pub data Stamp { line: Int, time: Nanoseconds }

// For a completion, `last_gap` is the line of its device's latest gap, or 0 if there's been none.
pub data Event { kind: Kind, tag: Text, stamp: Stamp, last_gap: Int = 0 }
  where kind is :complete or last_gap == 0

// The submits of one tag that haven't completed. A tag stays `reused` until each of its submits has
// had a completion, since any of those completions could belong to any of the submits. When
// it's lossy, only the newest submit is kept.
pub type Open = alone(Stamp) | reused(List<Stamp>)

fn Open.newest(self) -> Stamp {
  match self {
    :alone(submit) => submit
    :reused(submits) => submits[submits.size - 1]
  }
}

// What became of a record.
pub type Outcome =
  | opened
  | paired
  | discarded  // a completion after a reuse, a gap or a truncated time, or of the warm-up
  | reused_tag(earlier: Stamp)  // a submit whose tag was already open
  | orphan_completion  // a completion whose tag wasn't open
  | early_completion(submit: Stamp)  // a completion that's timed before its submit

pub type Device {
  pub readonly measuring: Measuring,
  pub readonly open: Map<Text, Open>,
  pub readonly histogram: Histogram,
  pub readonly submit_count: Int = 0,
  pub readonly lost_count: Int = 0,
  pub readonly discarded_count: Int = 0,
  pub readonly history: ProofOnly<List<Event>>,
}
  claim @histogram.latencies == clean_latencies(@history, @measuring)
  claim every tag: Text { agrees(@open.get(tag), @history, tag, @measuring.mode) }
  claim every tag: Text {
    stamps_in(@open.get(tag)) == open_stamps(@history, tag, @measuring.mode)
  }
  claim @submit_count
    == @history.count(event => event.kind is :submit and event.stamp.time >= @measuring.from)
  claim @lost_count == lost_in(@history, @measuring)
    and @discarded_count == discarded_in(@history, @measuring)

  // When it's lossy, each submit after the warm-up is counted exactly once.
  claim if @measuring.mode is :lossy {
    @submit_count
      == @histogram.latencies.size
        + @lost_count
        + @discarded_count
        + open_in(@open, @measuring.from)
  }

pub fn Device.new(measuring: Measuring) -> Device {
  claim result.history.size == 0 and result.measuring == measuring

  Device { measuring, open: Map(), histogram: Histogram.new(), history: proof_only([]) }
}

// How many open tags were last submitted after the warm-up.
pub fn Device.open_tag_count(self) -> Int {
  claim result == open_in(@open, @measuring.from)

  @open.count((_, open) => not @measuring.is_warm_up(open.newest().time))
}

pub fn Device.submit(edit self, tag: Str, stamp: Stamp) -> Outcome {
  claim @history == old @history + [Event { kind: :submit, tag, stamp }]
  claim if open_count(old @history, tag, @measuring.mode) > 0 {
    result is :reused_tag(_)
  } else {
    result is :opened
  }

  claim if result is :reused_tag(earlier) {
    open_stamps(old @history, tag, @measuring.mode).last() == earlier
  }

  @history = proof_only(@history + [Event { kind: :submit, tag, stamp }])
  if not @measuring.is_warm_up(stamp.time) { @submit_count += 1 }
  edit open = @open.get(tag) else {
    @open[tag] = :alone(stamp)
    return :opened
  }

  earlier = open.newest()
  is_lossy = @measuring.mode is :lossy
  if is_lossy and not @measuring.is_warm_up(earlier.time) { @lost_count += 1 }
  match edit open {
    :alone(_) => open = :reused(if is_lossy { [stamp] } else { [earlier, stamp] })
    :reused(submits) => {
      if is_lossy { submits.clear() }
      submits.push(stamp)
    }
  }

  :reused_tag(earlier)
}

pub fn Device.complete(edit self, tag: Str, stamp: Stamp, last_gap: Int) -> Outcome {
  spec event = Event { kind: :complete, tag, stamp, last_gap }
  claim @history == old @history + [event]
  claim (result is :orphan_completion) == (open_count(old @history, tag, @measuring.mode) == 0)
  claim (result is :early_completion(_))
    == (matching_submit(old @history, event, @measuring) is some(submit)
      and stamp.time < submit.time)
  claim if result is :early_completion(submit) {
    matching_submit(old @history, event, @measuring) == submit
  }

  claim result is not (:opened | :reused_tag(_))

  @history = proof_only(@history + [event])
  open = @open.swap_remove(tag) else return :orphan_completion
  is_warm_up = @measuring.is_warm_up(open.newest().time)
  outcome = match take open {
    :alone(submit) if is_warm_up or submit.line < last_gap => Outcome.discarded
    :alone(submit) if @measuring.may_be_truncated(submit.line) => :discarded
    :alone(submit) if stamp.time < submit.time => :early_completion(submit)
    :alone(submit) => {
      @histogram.add(stamp.time - submit.time)
      :paired
    }
    :reused(submits) => {
      // The usual cause of reuse is a completion that the tracer dropped, so the oldest submit is
      // the one to leave open.
      var rest = submits
      _ = rest.pop()
      if not rest.is_empty() { @open[tag] = :reused(rest) }
      :discarded
    }
  }

  if outcome is not :paired and not is_warm_up { @discarded_count += 1 }
  outcome
}

// The rules for pairing, in terms of all the events that a device has had.

// How many submits of this tag are waiting for a completion.
pub spec fn open_count(history: [Event], tag: Str, mode: Mode) -> Int {
  claim result >= 0
  claim if mode is :lossy { result <= 1 }

  last = history.last() else return 0
  before = open_count(history[..history.size - 1], tag, mode)
  if last.tag != tag {
    before
  } else if last.kind is :submit {
    if mode is :lossy { 1 } else { before + 1 }
  } else {
    max(before - 1, 0)
  }
}

// The submits of this tag that are waiting, oldest first. A completion answers the newest.
pub spec fn open_stamps(history: [Event], tag: Str, mode: Mode) -> [Stamp] {
  claim result.size == open_count(history, tag, mode)

  last = history.last() else return []
  before = open_stamps(history[..history.size - 1], tag, mode)
  if last.tag != tag {
    before
  } else if last.kind is :submit {
    if mode is :lossy { [last.stamp] } else { before + [last.stamp] }
  } else {
    before[..max(before.size - 1, 0)]
  }
}

// The tag's latest event, if that's a submit that found the tag free.
pub spec fn clean_submit(history: [Event], tag: Str, mode: Mode) -> Stamp? {
  last = history.last() else return none
  earlier = history[..history.size - 1]
  if last.tag != tag { return clean_submit(earlier, tag, mode) }
  if last.kind is :submit and open_count(earlier, tag, mode) == 0 { last.stamp } else { none }
}

// The clean submit that a completion answers, unless it's warm-up, its time may be truncated, or
// there's a gap between them.
pub spec fn matching_submit(earlier: [Event], completion: Event, measuring: Measuring) -> Stamp? {
  submit = try clean_submit(earlier, completion.tag, measuring.mode)
  if measuring.starts_late and submit.line == 1 { return none }
  if submit.time < measuring.from or submit.line < completion.last_gap { none } else { submit }
}

// The latency of each clean pair, which is a completion and its matching submit.
pub spec fn clean_latencies(history: [Event], measuring: Measuring) -> [Nanoseconds] {
  last = history.last() else return []
  earlier = history[..history.size - 1]
  if last.kind is :complete
      and matching_submit(earlier, last, measuring) is some(submit)
      and submit.time <= last.stamp.time {
    clean_latencies(earlier, measuring) + [last.stamp.time - submit.time]
  } else {
    clean_latencies(earlier, measuring)
  }
}

// Whether there's a submit here, and the newest isn't warm-up.
spec fn ends_after_warm_up(submits: [Stamp], from: Int) -> Bool {
  submits.last() is some(submit) and submit.time >= from
}

// How many requests after the warm-up are the newest on an open tag.
spec fn open_in(tags: Map<Text, Open>, from: Int) -> Int {
  tags.count((_, open) => ends_after_warm_up(stamps_in(open), from))
}

// How many requests after the warm-up were replaced by a later submit.
spec fn lost_in(history: [Event], measuring: Measuring) -> Int {
  last = history.last() else return 0
  earlier = history[..history.size - 1]
  is_lost = measuring.mode is :lossy
    and last.kind is :submit
    and ends_after_warm_up(open_stamps(earlier, last.tag, measuring.mode), measuring.from)
  lost_in(earlier, measuring) + if is_lost { 1 } else { 0 }
}

// How many requests after the warm-up a completion ended without a latency.
spec fn discarded_in(history: [Event], measuring: Measuring) -> Int {
  last = history.last() else return 0
  earlier = history[..history.size - 1]
  is_ended = last.kind is :complete
    and ends_after_warm_up(open_stamps(earlier, last.tag, measuring.mode), measuring.from)
  is_measured =
    matching_submit(earlier, last, measuring) is some(submit) and submit.time <= last.stamp.time
  discarded_in(earlier, measuring) + if is_ended and not is_measured { 1 } else { 0 }
}

pub spec fn stamps_in(open: Open?) -> [Stamp] {
  match open {
    none => []
    some(:alone(submit)) => [submit]
    some(:reused(submits)) => submits
  }
}

spec fn agrees(open: Open?, history: [Event], tag: Str, mode: Mode) -> Bool {
  match open {
    none => open_count(history, tag, mode) == 0 and clean_submit(history, tag, mode) is none
    some(:alone(submit)) =>
      open_count(history, tag, mode) == 1 and clean_submit(history, tag, mode) == submit
    some(:reused(submits)) => open_count(history, tag, mode) == submits.size > 0
      and clean_submit(history, tag, mode) is none
  }
}

// No latency is a guess: the submit that it's measured from is the tag's latest event, and every
// earlier submit of the tag had been answered by then. When it's lossy, a completion also stands
// for those that were dropped before it. This is an independent check of open_count, since it
// counts the records themselves, which rules.no_latency_spans_a_gap doesn't.
pub proof fn only_one_submit_could_match(history: [Event], tag: Str, mode: Mode) {
  claim if clean_submit(history, tag, mode) is some(submit) {
    any at in 0..history.size {
      history[at] == Event { kind: :submit, tag, stamp: submit }
        and (every later in at + 1..history.size { history[later].tag != tag })
        and not ends_with_submit(history[..at], tag)
        and if mode is :strict {
          count_of(history[..at], tag, :submit) <= count_of(history[..at], tag, :complete)
        }
    }
  }

  if history.size > 0 {
    only_one_submit_could_match(history[..history.size - 1], tag, mode)
    unanswered_submits_are_open(history[..history.size - 1], tag)
    last_submit_is_open(history[..history.size - 1], tag, mode)
  }
}

proof fn unanswered_submits_are_open(history: [Event], tag: Str) {
  claim open_count(history, tag, :strict)
    >= count_of(history, tag, :submit) - count_of(history, tag, :complete)

  if history.size > 0 {
    unanswered_submits_are_open(history[..history.size - 1], tag)
  }
}

proof fn last_submit_is_open(history: [Event], tag: Str, mode: Mode) {
  claim if ends_with_submit(history, tag) { open_count(history, tag, mode) > 0 }

  if history.size > 0 { last_submit_is_open(history[..history.size - 1], tag, mode) }
}

spec fn ends_with_submit(history: [Event], tag: Str) -> Bool {
  last = history.last() else return false
  if last.tag == tag {
    last.kind is :submit
  } else {
    ends_with_submit(history[..history.size - 1], tag)
  }
}

spec fn count_of(history: [Event], tag: Str, kind: Kind) -> Int {
  history.count(event => event.tag == tag and event.kind == kind)
}
