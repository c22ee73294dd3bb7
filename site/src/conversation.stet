// The messages between a giver and whoever has the offer.
import widgets/relative_time { RelativeTime }
import ../../src/messages { Conversation }

pub view Messages(id: Text, conversation: Conversation) {
  <section class="card stack" aria-label="Messages">
    <h2>"Arrange a time with {conversation.other_name}"</h2>
    <ol class="messages" aria-live="polite">
      for i, message in conversation.messages key i {
        <li class.mine={message.is_mine}>
          <p>{message.text}</p>
          <small class="muted">
            if message.is_mine { "You, " } else { "{conversation.other_name}, " }
            <RelativeTime at={message.sent_at} is_past={true}/>
          </small>
        </li>
      }
    </ol>
    <form
      class="row"
      on.submit={
        await Server.messages.send(id, conversation.asker_id, form)
        form.reset()
      }
    >
      <div>
        <input
          name="text"
          aria-label="Message"
          placeholder="Write a message"
          autocomplete="off"
          required
        />
      </div>
      <button>"Send"</button>
    </form>
  </section>
}
