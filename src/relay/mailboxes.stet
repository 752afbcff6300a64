// The clients' mailboxes. One lasts as long as its client's connection. Its session may end first,
// or it may outlast the mailbox by one reply.
part of relay

const mail_added = tasks.Notify.new()

// What a client has yet to be told.
pub data Mail { reply: Reply? = none, goodbye: Goodbye? = none }

pub fn mail_for(id: SessionId) -> tasks.Notify { mail_added.derive(Int(id)) }

fn Relay.mail_reply(edit self, edit tx: Tx, id: SessionId, reply: Reply) {
  @mailboxes.at_to_edit(id).reply = reply
  tx.wake_all(mail_for(id))
}

fn Relay.mail_goodbye(edit self, edit tx: Tx, id: SessionId, goodbye: Goodbye) {
  edit mail = @mailboxes.get_to_edit(id) else return
  mail.goodbye = goodbye
  tx.wake_all(mail_for(id))
}

pub fn Relay.has_mail(self, id: SessionId) -> Bool { @mailboxes.at(id) != Mail {} }

pub fn Relay.goodbye_for(self, id: SessionId) -> Goodbye? { @mailboxes.at(id).goodbye }

// A reply is given out once, but a goodbye stays.
pub fn Relay.take_mail(edit self, id: SessionId) -> Mail {
  edit mail = @mailboxes.at_to_edit(id)
  Mail { reply: mail.reply.take(), goodbye: mail.goodbye }
}
