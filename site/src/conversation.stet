// The messages between two partners about one trade.
import widgets/relative_time { RelativeTime }
import ../../src/messages { Thread }
import ../../src/trades { TradeView }

pub view Conversation(trade: TradeView, thread: Thread, on.earlier) {
  <div class="card stack">
    <h3>"Messages"</h3>
    if thread.has_earlier {
      <div class="row"><button on.click={on.earlier()}>"Show earlier messages"</button></div>
    }
    <div role="log" aria-label="Messages" class="messages">
      for message in thread.messages {
        <div class="message" class.mine={message.is_mine} class.theirs={not message.is_mine}>
          <p>{message.text}</p>
          <small>
            if message.is_mine { "You, " } else { "{trade.neighbor.name}, " }
            <RelativeTime at={message.sent_at} is_past={true}/>
          </small>
        </div>
      }
    </div>
    if trade.takes_messages and trade.phase is :ended {
      <p class="muted returns">
        "You can both write for a week after this trade ended, to get back anything that was brought."
      </p>
    }
    if trade.takes_messages {
      <form
        key={trade.id}
        on.submit={
          await Server.messages.send(trade.id, form)
          form.reset()
        }
      >
        <div>
          <textarea
            name="text"
            aria-label="Message"
            placeholder={
              if trade.phase is :ended {
                "Ask about anything that was brought"
              } else {
                "Suggest a day, or ask about a job"
              }
            }
            required
          ></textarea>
        </div>
        <button>"Send"</button>
      </form>
    }
  </div>
}
