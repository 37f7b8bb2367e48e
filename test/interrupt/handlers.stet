// Calls on a kernel, as an interrupt handler would make them. find_avx.stet starts from each
// function here, so each is large and has several callers, which keeps it from being inlined.

import mailboxes { Kernel, Mailbox, Mask, Message, Received, Sent, Ticks, Wait, Wakeup }

pub type Call<P: Plain> =
  | send(Mailbox, Message<P>, Wait)
  | receive(Mailbox, Mask, Wait)
  | advance_to(Ticks)
  | next_woken

pub type Answer<P: Plain> = sent(Sent) | received(Received<P>) | woken(Wakeup<P>?) | done

// No argument here is a literal, which would cut paths away.
pub fn make<P: Plain>(edit kernel: Kernel<P>, call: Call<P>) -> Answer<P> {
  match call {
    :send(mailbox, message, wait) => :sent(kernel.send(mailbox, message, wait))
    :receive(mailbox, mask, wait) => :received(kernel.receive(mailbox, mask, wait))
    :advance_to(now) => {
      kernel.advance_to(now)
      :done
    }
    :next_woken => :woken(kernel.next_woken())
  }
}
