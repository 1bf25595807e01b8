// A private conversation about a job, between its homeowner and one tradesperson.
import calls
import server/backend { Tx, User }
import server/private_rows { Private }
import ../share/profile { Side }
import ./access
import ./news
import ./state { Job, Message, State, Thread }

pub type MessageText = state.MessageText

pub data ShownMessage { text: Text, sent_at: Moment, is_mine: Bool }

pub data Conversation {
  key tradesperson_id: Text,
  business_name: Text,
  messages: List<ShownMessage>,
  unread: Int,
  is_open: Bool,
}

// A conversation is saved and sent whole, so it can't grow forever. Each party has this many.
const max_messages = 200

// A homeowner has one with everyone who has quoted or written. A tradesperson has just their own.
export query for_job(user: User, db: State, id: Text) -> List<Conversation> {
  access.correspondents(db, user, id).map(it => conversation(db, user, id, it))
}

pub fn conversation(db: State, user: User, id: Str, tradesperson_id: Str) -> Conversation {
  (job, side) = access.seat(db, user, id, tradesperson_id)
  thread = thread_or_new(db, user, id, tradesperson_id)
  Conversation {
    tradesperson_id,
    business_name: db.business_of(tradesperson_id)?.name else "",
    messages: thread.messages.map(it => {
      ShownMessage { text: it.text, sent_at: it.sent_at, is_mine: it.author == side }
    }),
    unread: thread.unread_by(side),
    is_open: is_open(db, id, job, tradesperson_id),
  }
}

pub fn thread_or_new(db: State, user: User, id: Str, tradesperson_id: Str) -> Thread {
  access.thread(db, user, id, tradesperson_id) else Thread {}
}

fn is_open(db: State, id: Str, job: Job, tradesperson_id: Str) -> Bool {
  job.stage is :open or db.is_hired(id, tradesperson_id)
}

export mutation send(
  user: User,
  edit db: State,
  edit tx: Tx,
  id: Text,
  tradesperson_id: Text,
  text: MessageText,
) {
  // Nothing that the other party has written can stop a message.
  claim if may_write(user, old db, id, tradesperson_id) {
    succeeds == (sent_by(user, old db, id, tradesperson_id) < 200)
  }

  (job, side) = access.seat(db, user, id, tradesperson_id)
  if not is_open(db, id, job, tradesperson_id) {
    fail calls.invalid("This job is no longer open, so this conversation has ended.")
  }

  var thread = thread_or_new(db, user, id, tradesperson_id)
  if thread.messages.count(it => it.author == side) >= max_messages {
    fail calls.invalid("You've reached your limit of {max_messages} messages in this conversation.")
  }

  // If an earlier message is still unread, they've been told already.
  if thread.messages.all(it => it.author != side or it.is_read) {
    reader_id = if side is :homeowner { tradesperson_id } else { job.owner_id }
    news.tell(edit tx, reader_id, :new_message, id)
  }

  thread.messages.push(Message { author: side, text, sent_at: tx.now })
  db.threads.put((id, tradesperson_id), Private(tradesperson_id, thread))
}

// Whether the user is a party to a conversation that's under way.
spec fn may_write(user: User, db: State, id: Str, tradesperson_id: Str) -> Bool {
  db.jobs.row(id) is some(job)
    and (user.id == tradesperson_id or user.id == job.owner_id)
    and db.profiles.row(tradesperson_id) is some(:tradesperson(_))
    and db.threads.row((id, tradesperson_id)) is not none
    and (job.stage is :open
      or (job.stage is :accepted and db.agreements.row(id)?.owner == tradesperson_id))
}

spec fn sent_by(user: User, db: State, id: Str, tradesperson_id: Str) -> Int {
  side: Side = if user.id == tradesperson_id { :tradesperson } else { :homeowner }
  db.saved_messages(id, tradesperson_id).count(it => it.author == side)
}

// `shown` is how many messages the user has been shown, so one that has just come stays unread.
export mutation mark_read(user: User, edit db: State, id: Text, tradesperson_id: Text, shown: Int) {
  // It changes no time, and adds or removes no row, so it can't move a job in anyone's list.
  claim identical(db, State { ..old db, threads: db.threads })
  claim db.threads.differs_only_at(old db.threads, (id, tradesperson_id))
  claim db.threads.row((id, tradesperson_id))?.owner
    == (old db).threads.row((id, tradesperson_id))?.owner
  claim db.saved_messages(id, tradesperson_id).map(it => it.sent_at)
    == (old db).saved_messages(id, tradesperson_id).map(it => it.sent_at)

  (_, side) = access.seat(db, user, id, tradesperson_id)
  var thread = access.thread(db, user, id, tradesperson_id) else return
  unread = thread.unread_by(side)
  spec saved = thread.messages
  for i in 0..min(shown, thread.messages.size) {
    invariant thread.messages.size == saved.size
    invariant every j in 0..saved.size {
      thread.messages[j]
        == Message { ..saved[j], is_read: saved[j].is_read or (j < i and saved[j].author != side) }
    }

    if thread.messages[i].author != side { thread.messages[i].is_read = true }
  }

  // The store would write the whole conversation again, even if it's unchanged.
  if thread.unread_by(side) == unread { return }
  db.threads.put((id, tradesperson_id), Private(tradesperson_id, thread))
}
