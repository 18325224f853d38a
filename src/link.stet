// One node's end of a link. Any packet may be lost, so it goes on announcing each message until the
// neighbor says that it has it.
import ./wire { MessageId }

// A branch carries whole messages, and a spare link only their numbers. Each end decides for
// itself.
pub type Role = branch | spare

pub type Interval = Duration where it > 0s

pub data Timing {
  patience: Interval,  // How long the tree gets to bring a message that has been announced.
  retry: Interval,     // How long a neighbor gets to answer. It should cover a round trip.
  backoff: Duration,   // The most that either wait may grow to.
}

const tries_per_doubling = 10

// Returns how long to wait after this many tries in a row have gone unanswered.
pub fn Timing.wait_after(self, tries: Int, usual: Interval) -> Duration {
  claim usual <= result <= max(usual, @backoff)
  claim if tries <= 10 { result == usual }

  var wait: Duration = usual, tries_left = tries
  while tries_left > tries_per_doubling and wait < @backoff {
    wait = min(wait * 2, @backoff)
    tries_left -= tries_per_doubling
  }

  wait
}

// A neighbor that ignores this many reminders in a row is taken to be unreachable.
const max_unanswered = 3

pub type Link {
  pub role: Role,
  pub readonly unconfirmed: Map<MessageId, Duration> = Map(),  // When each was last mentioned.
  pub readonly reminder_due: Duration? = none,
  pub readonly unanswered: Size = 0,  // The reminders since the neighbor's last packet.
}

pub fn Link.new(role: Role) -> Link { Link { role } }

pub fn Link.is_silent(self) -> Bool { @unanswered >= max_unanswered }

pub fn Link.await_confirmation(edit self, id: MessageId, now: Duration) { @unconfirmed[id] = now }

// Returns the time for a new alarm, if the wait had grown and the reminder now comes sooner.
pub fn Link.note_packet(
  edit self,
  confirmed: MessageId?,
  now: Duration,
  timing: Timing,
) -> Duration? {
  may_have_grown = @silent_reminders() > 0
  @unanswered = 0
  if confirmed is some(id) { @unconfirmed.swap_remove(id) }
  if may_have_grown and @reminder_due is not none {
    @remind_by(now + timing.patience)
  } else {
    none
  }
}

// Returns the time for a new alarm, if a reminder is needed and none is due by then. A silent
// neighbor's is never brought forward.
pub fn Link.schedule_reminder(edit self, now: Duration, timing: Timing) -> Duration? {
  claim if not @unconfirmed.is_empty() {
    @reminder_due is some(due) and (@is_silent() or due <= now + @pause(timing))
  }

  if @unconfirmed.is_empty() or (@is_silent() and @reminder_due is not none) { return none }
  @remind_by(now + timing.wait_after(@silent_reminders(), @pause(timing)))
}

// Returns the messages to announce again, if the reminder is due.
pub fn Link.remind(edit self, now: Duration, timing: Timing) -> List<MessageId> {
  // Only a message that's announced counts as having been mentioned again.
  claim every id: MessageId {
    @unconfirmed.get(id)
      == if old @unanswered < max_unanswered and result.has(id) {
        now
      } else {
        (old @unconfirmed).get(id)
      }
  }

  due = @reminder_due else return []
  if now < due { return [] }
  @reminder_due = none
  if @unconfirmed.is_empty() { return [] }

  // An unreachable neighbor gets no bodies, and just one number, however much it has missed.
  if @is_silent() {
    @role = :spare
    @unanswered += 1
    return [@unconfirmed.key_at(0)]
  }

  mentioned_by = now - @pause(timing)
  overdue = @unconfirmed.filter_map((id, at) => if at <= mentioned_by { id } else { none })
  for id in overdue { @unconfirmed[id] = now }
  if not overdue.is_empty() { @unanswered += 1 }
  overdue
}

// Returns the time for a new alarm, unless a reminder is already due by then.
fn Link.remind_by(edit self, due: Duration) -> Duration? {
  if @reminder_due is some(earlier) and earlier <= due { return none }
  @reminder_due = due
  due
}

// The reminders of just one number, since the neighbor's last packet.
fn Link.silent_reminders(self) -> Size { max(@unanswered - max_unanswered, 0) }

// A body is confirmed at once, but an announcement only when the tree has brought its message.
fn Link.pause(self, timing: Timing) -> Duration {
  match @role {
    :branch => timing.retry
    :spare => timing.patience
  }
}
