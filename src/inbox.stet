// The QoS 2 messages that one client has published, and hasn't yet released with a PUBREL. Each has
// already taken effect, so another PUBLISH with its id is a repeat.
import server/store

pub const capacity = 256

// The digest is of the message's topic and payload.
pub data Receipt { message_id: u16, digest: [u8; 32] }

pub type Admission = fresh | repeat | no_room

pub type Inbox { pub readonly receipts: List<Receipt> = [] }

pub Inbox is store.Row

pub fn Inbox.new() -> Inbox { Inbox {} }

pub spec fn Inbox.awaits_release(self, message_id: u16) -> Bool {
  any receipt in @receipts { receipt.message_id == message_id }
}

pub fn Inbox.admission(self, message_id: u16) -> Admission {
  claim (result is :repeat) == @awaits_release(message_id)
  claim (result is :fresh) == (not @awaits_release(message_id) and @receipts.size < capacity)

  if @receipts.any(receipt => receipt.message_id == message_id) { return :repeat }
  if @receipts.size < capacity { :fresh } else { :no_room }
}

pub fn Inbox.record(edit self, receipt: Receipt) {
  proved require @admission(receipt.message_id) is :fresh
  claim every id: u16 {
    @awaits_release(id) == (id == receipt.message_id or (old self).awaits_release(id))
  }

  @receipts.push(receipt)
}

// Returns none if the id was already released.
pub fn Inbox.release(edit self, message_id: u16) -> Receipt? {
  // **Exactly once.** Only its own PUBREL makes an id fresh again.
  claim every id: u16 {
    @awaits_release(id) == (id != message_id and (old self).awaits_release(id))
  }

  released = @receipts.first_where(receipt => receipt.message_id == message_id)
  @receipts.retain(receipt => receipt.message_id != message_id)
  released
}
