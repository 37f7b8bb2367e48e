// Every call on a kernel, as an interrupt handler would make it. find_avx.stet starts from each
// function here, so each is large and has several callers, which keeps it from being inlined.

import mailboxes {
  Changed, Counts, Kernel, Kind, KindCounts, Mailbox, Mask, Message, Received, Sent, Share, Task,
  Ticks, Wait, Wakeup,
}

pub type Call<P: Plain> =
  | send(Mailbox, Message<P>, Wait)
  | send_reporting(Mailbox, Message<P>, Wait)
  | receive(Mailbox, Mask, Wait)
  | set_share(Mailbox, Share)
  | set_shares(Mailbox, List<Share>)
  | advance_to(Ticks)
  | cancel(Task)
  | next_woken
  | look(Mailbox, Kind, Task, Wait)  // All the calls that only read.

pub type Answer<P: Plain> =
  | sent(Sent)
  | reported(Sent, Message<P>?)
  | received(Received<P>)
  | changed(Bool)
  | changed_all(Changed)
  | done
  | canceled(Bool)
  | woken(Wakeup<P>?)
  | seen(Readings)

pub data Readings {
  mailbox_count: Size,
  task_count: Size,
  now: Ticks,
  next_deadline: Ticks?,
  counts: Counts,
  kind_counts: KindCounts,
  is_running: Bool,
  allows: Bool,
}

// No argument here is a literal, which would cut paths away.
pub fn make<P: Plain>(edit kernel: Kernel<P>, call: Call<P>) -> Answer<P> {
  match call {
    :send(mailbox, message, wait) => :sent(kernel.send(mailbox, message, wait))
    :send_reporting(mailbox, message, wait) => {
      var replaced: Message<P>? = none
      sent = kernel.send_reporting(mailbox, message, wait, older => { replaced = older })
      :reported(sent, replaced)
    }
    :receive(mailbox, mask, wait) => :received(kernel.receive(mailbox, mask, wait))
    :set_share(mailbox, share) => :changed(kernel.set_share(mailbox, share))
    :set_shares(mailbox, shares) => :changed_all(kernel.set_shares(mailbox, shares))
    :advance_to(now) => {
      kernel.advance_to(now)
      :done
    }
    :cancel(task) => :canceled(kernel.cancel(task))
    :next_woken => :woken(kernel.next_woken())
    :look(mailbox, kind, task, wait) => :seen(Readings {
      mailbox_count: kernel.mailbox_count(),
      task_count: kernel.task_count(),
      now: kernel.now(),
      next_deadline: kernel.next_deadline(),
      counts: kernel.counts(mailbox),
      kind_counts: kernel.kind_counts(mailbox, kind),
      is_running: kernel.is_running(task),
      allows: kernel.allows(wait),
    })
  }
}
