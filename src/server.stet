// The event loop. Each round takes in what has arrived on every connection, and answers it.
import conns { Conns }
import net
import system
import tasks
import ./journal { Journal }
import ./protocol { SessionId }
import ./session { Session }
import ./storage

const limits = conns.Limits {
  max_unsent_bytes: 64 << 10,
  max_connections: 1_000,
  idle_timeout: 10m,
  write_timeout: 60s,
}

// How long a shutdown gives clients to take their last replies.
const drain_timeout = 500ms

unique type Server {
  sockets: Conns<SessionId>,
  socket_count: Int = 0,       // This includes those that are still closing, as the limit does.
  entrance: Conns<SessionId>,  // This only accepts connections, and never keeps one.
  sessions: Map<SessionId, Session> = Map(),
  due: Set<SessionId> = Set(),  // The sessions that have something to do in the next round.
  accepted_count: Int = 0,
}

// Serves until SIGTERM or SIGINT.
pub fn serve(listener: net.Conn) {
  var server = Server { sockets: Conns.new(limits), entrance: Conns.new(limits) }
  loop {
    server.admit_waiting_clients(listener)
    (_, signal) = tasks.race(() => server.wait_for_events(listener), () => Signal.wait_for_term())
    if signal is :stop or tasks.is_canceled() { break }

    while server.sockets.next() is some(event) { server.handle_event(take event) }
    server.answer_due_sessions()
  }

  server.close_all()
}

// Lets in every client that's waiting, while there's room, so that this round answers them all.
// A wait accepts just one, and repeating the wait on `sockets` would read more from each client
// every time. Nobody leaves during this loop, so a stream of newcomers can't keep it going.
fn Server.admit_waiting_clients(edit self, listener: net.Conn) {
  while @socket_count < limits.max_connections {
    tasks.limit_waits(0s, () => @entrance.wait_and_accept([listener.id()]))
    @handle_event(@entrance.next() else return)
  }
}

// If a session has work left from the last round, this only checks the sockets once.
fn Server.wait_for_events(edit self, listener: net.Conn) {
  timeout = if @due.is_empty() { forever } else { 0s }
  tasks.limit_waits(timeout, () => @sockets.wait_and_accept([listener.id()]))
}

fn Server.handle_event(edit self, take event: conns.Event<SessionId>) {
  match take event {
    :accepted(socket, _) => {
      @accepted_count += 1
      id = SessionId(@accepted_count)
      if not @sockets.add(id, take socket) { return }
      @socket_count += 1
      @sessions[id] = Session.new(id)
    }
    :data(id, bytes) => {
      edit session = @sessions.get(id) else return  // It has ended, and its socket is closing.
      session.receive(bytes)
      @due.add(id)
    }
    :read_closed(id) => {
      edit session = @sessions.get(id) else return
      session.end_input()
      @due.add(id)
    }
    :writable(id) => if @sessions.has(id) { @due.add(id) }
    :closed(id, _) => {
      @socket_count -= 1
      @end_session(id)
    }
  }
}

fn Server.end_session(edit self, id: SessionId) {
  if @sessions.swap_remove(id) is not none { Journal.end_session(id) }
  @due.swap_remove(id)
}

fn Server.answer_due_sessions(edit self) {
  // **Sync first.** Replies count as synced only if a sync began after every request, and worked.
  claim before Session.release_replies(_, is_synced) {
    if is_synced {
      after Journal.execute(_, _) returned _ { storage.sync returned true }
    }
  }

  // They count as unconfirmed only if that sync failed.
  claim before Session.release_replies(_, is_synced) { last storage.sync returned is_synced }

  due = replace(edit @due, Set())
  if due.is_empty() { return }
  for id in due { @sessions[id].run_requests() }

  // One sync covers the whole round. What arrives meanwhile waits in the sockets for the next.
  is_synced = storage.sync()
  for id in due {
    @sessions[id].release_replies(is_synced)
    @send_replies(id)
  }
}

// A connection is paused while its client is behind, so that its input doesn't pile up.
fn Server.send_replies(edit self, id: SessionId) {
  // A client is sent its own session's outbox, and nothing else.
  claim before Conns<SessionId>.send(_, to, bytes) {
    to == id and (old @sessions).get(id) is some(session) and bytes == session.outbox.bytes
  }

  // Replies are only let go once the socket has taken them, or their client has gone.
  claim before Session.clear_outbox(_) { last Conns<SessionId>.send returned :queued }
  claim before Conns<SessionId>.close(_, closed) {
    closed == id and last Conns<SessionId>.send returned :queued
  }

  claim before Conns<SessionId>.abort(_, aborted) {
    aborted == id and last Conns<SessionId>.send returned :closed
  }

  edit session = @sessions[id]
  match @sockets.send(id, session.outbox) {
    :full => @sockets.pause(id, true)  // A :writable event will follow.
    :closed => {
      // The client has gone, so drop its backlog. None of that was confirmed.
      @sockets.abort(id)
      @end_session(id)
    }
    :queued if session.is_finished => {
      @sockets.pause(id, false)
      @sockets.close(id)
      @end_session(id)
    }
    :queued => {
      session.clear_outbox()
      @sockets.pause(id, session.has_backlog)
      if session.has_backlog { @due.add(id) }
    }
  }
}

fn Server.close_all(edit self) {
  for id in @sessions.keys() {
    // There's no later round, so the socket has to take the outbox even if its client is behind.
    @sockets.set_max_unsent(id, system.no_limit)
    @sessions[id].finish()
    @send_replies(id)
  }

  tasks.limit_waits(drain_timeout, () => {
    while not @sockets.is_empty() and not tasks.is_canceled() {
      @sockets.wait()
      while @sockets.next() is not none {}
    }
  })
}
