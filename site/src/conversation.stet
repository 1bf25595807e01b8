// The messages between a homeowner and one tradesperson, as either of them sees them.
import widgets/relative_time { RelativeTime }
import /src/messages { Conversation }

// `name` is the other party's. Nothing is marked as read unless the card `is_shown`.
pub view ConversationCard(
  job_id: Text,
  conversation: Conversation,
  name: Str,
  is_shown: Bool = true,
) {
  live count = conversation.messages.size

  task mark_read {
    run while is_shown and conversation.unread > 0
    restart on @count

    await Server.messages.mark_read(job_id, conversation.tradesperson_id, @count)
  }

  if @count == 0 and not conversation.is_open { return }
  <div class="card stack conversation">
    <h2>"Messages with {name}"</h2>
    if @count == 0 {
      <small class="muted">
        "Ask a question, or arrange a visit. Only you two see this, and it isn't part of the quote."
      </small>
    } else if is_shown {
      // A hidden list couldn't scroll to its end.
      <ol follow={@count}>
        for i, message in conversation.messages key i {
          <li class.mine={message.is_mine}>
            <p>{message.text}</p>
            <small class="muted">
              if message.is_mine { "You · " } else { "{name} · " }
              <RelativeTime at={message.sent_at} is_past={true}/>
            </small>
          </li>
        }
      </ol>
    }
    if conversation.is_open {
      <MessageForm job_id={job_id} tradesperson_id={conversation.tradesperson_id} name={name}/>
    }
  </div>
}

view MessageForm(job_id: Text, tradesperson_id: Text, name: Str) {
  <form
    class="row"
    on.submit={
      await Server.messages.send(job_id, tradesperson_id, form)
      form.reset()
    }
  >
    <div>
      <input
        name="text"
        aria-label="Message to {name}"
        placeholder="Write a message"
        autocomplete="off"
        required
      />
    </div>
    <button aria-label="Send to {name}">"Send"</button>
  </form>
}

pub view UnreadBadge(count: Int) {
  if count > 0 {
    <span class="badge primary">{count.with_noun("new message", "new messages")}</span>
  }
}
