// The giver and whoever has the offer arrange the pickup here, without swapping phone numbers.
import calls
import server/backend { Tx, User }
import server/private_rows { Private }
import ./access
import ./account
import ./news
import ./state { Message, State }

pub type MessageText = state.MessageText

// This is for each side of each offer, so that nobody can use up another's share.
const most_messages = 100

pub data ShownMessage { text: Text, sent_at: Moment, is_mine: Bool }

// `asker_id` is whoever has the offer. The messages are oldest first.
pub data Conversation { asker_id: Text, other_name: Text, messages: List<ShownMessage> }

export query for_post(user: User, db: State, id: Text) -> Conversation? {
  // Nobody reads what was said about another post, or to someone who had the offer before them.
  claim if succeeds and result is some(conversation) {
    every shown in conversation.messages {
      any message: Message {
        access.is_of_current_offer(db, id, message) and message.text == shown.text
      }
    }
  }

  (giver_id, asker_id) = try access.parties_to_offer(db, user.id, id)
  Conversation {
    asker_id,
    other_name: account.name_of(db, if user.id == giver_id { asker_id } else { giver_id }),
    messages: access.messages(db, user, id).map(message => ShownMessage {
      text: message.text,
      sent_at: message.sent_at,
      is_mine: message.author_id == user.id,
    }),
  }
}

// `asker_id` is the conversation's, so that a late message can't reach the next person in line.
export mutation send(
  user: User,
  edit db: State,
  edit tx: Tx,
  id: Text,
  asker_id: Text,
  text: MessageText,
) {
  // This may open messages, so it leaves no copy in a table that isn't private.
  claim identical(db, State { ..old db, messages: db.messages })

  refusal = calls.forbidden("You can only send messages while the offer lasts.")
  (giver_id, offered_id) = access.parties_to_offer(db, tx.user_id, id) else fail refusal
  if offered_id != asker_id { fail refusal }

  earlier = access.messages(db, user, id)
  if earlier.count(it => it.author_id == tx.user_id) >= most_messages {
    fail calls.invalid("You can send up to {most_messages} messages about one offer.")
  }

  // A quick run of messages from one person makes one email.
  is_follow_up =
    earlier.last() is some(last) and last.author_id == tx.user_id and tx.now < last.sent_at + 15m
  if not is_follow_up {
    reader_id = if tx.user_id == giver_id { asker_id } else { giver_id }
    news.tell(edit tx, reader_id, :messaged, id)
  }

  message = Message { author_id: tx.user_id, text, sent_at: tx.now }
  db.messages.insert((id, tx.new_id()), Private(asker_id, message))
}
