// Handles one connection: it reads the client's commands, and sends what's in its outbox.
import net
import rate_limit { Bucket }
import shared_state
import tasks
import server/listener
import ./backlog
import ./command { Command, Play, max_line_size }
import ./incoming { Line, pace }
import ./memory_policy
import ./outbox { Outbox }
import ./plan { Plan }
import ./refusal { Refusal }
import ./state { Seat, Shared, State }

pub const options: listener.Options = listener.Options {
  shutdown_timeout: 8s,
  files_per_connection: 0,
  memory_per_connection: 192 << 10,  // measured in full houses that shout the most words
  limits: tasks.Limits { cpu: :per_slice(10s), memory: 32 << 20 },
}

// However a connection ends, even in a panic, its Joined is dropped, and that frees the seat.
unique type Joined { seat: Seat } cleanup leave(seat)

fn leave(seat: Seat) {
  verdict = memory_policy.verdict(:leaving)
  shared_state.change(Shared, (state, tx) => {
    if verdict is :give_up_night(timing) {
      state.give_up_night(edit tx, seat.house, timing, Clock.monotonic())
    }

    state.leave(edit tx, seat, Clock.monotonic())
  })
}

pub fn handle_connection(edit connection: listener.Connection) {
  // A connection takes one seat, which is the one that it asked for, and does just what it's told.
  claim join.calls.size <= 1
  claim before State.join(_, _, house, player, _) {
    last command.parse returned asked and asked == :join(house, player)
  }

  claim before State.play(_, _, _, play, _) {
    last command.parse returned :play(asked) and asked == play
  }

  // No line that's too long is taken for a command.
  claim before command.parse(bytes) { bytes.size <= 512 }

  // It plays in that seat, and is sent no other seat's outbox.
  claim before State.play(_, _, seat, _, _) { last State.join returned joined and joined == seat }
  claim before State.take_output(_, seat) { last State.join returned joined and joined == seat }
  claim before send_outbox(_, _, outbox) {
    last State.take_output returned taken and identical(taken, outbox)
  }

  // It's sent nothing else but refusals and the map.
  claim before listener.Connection.send(_, bytes) {
    (last Refusal.line returned line and line == bytes)
      or (last Plan.map_lines returned map and map == bytes)
      or (last State.take_output returned taken and any part in taken.parts { part.value == bytes })
  }

  connection.mark_idle()

  // A bad first line closes the connection, since the client may be speaking some other protocol.
  line = connection.read_line(max_line_size)
  joined = join(line) catch refusal { return connection.send(refusal.line()) }

  // A player may keep silent for as long as they dare. TCP keepalive drops a dead connection.
  connection.idle_timeout = forever
  connection.read_timeout = 60s
  serve_player(edit connection, joined.seat)
}

fn join(line: [u8]) -> Joined fails Refusal {
  :join(house, player) = command.parse(line) else fail Refusal.not_joined
  if listener.is_stopping() { fail Refusal.shutting_down }
  if memory_policy.verdict(:adding) is :refuse { fail Refusal.server_full }
  seat = shared_state.change(
    Shared,
    (state, tx) => state.join(edit tx, house, player, Clock.monotonic()),
  )
  Joined { seat }
}

// The player's outbox has been taken and sent.
spec fn has_caught_up() -> Bool { State.take_output called and send_outbox returned _ }

fn serve_player(edit connection: listener.Connection, seat: Seat) {
  // A reply comes after the player's lines for all that happened before it.
  claim before reply(_, _, _) {
    (after listener.Connection.read_line_or returned _ { has_caught_up() })
      and (after listener.Connection.read_line_or failed _ { has_caught_up() })
      and (after send_to_house failed _ { has_caught_up() })
  }

  // No refusal goes any other way, and none is left for send_goodbye to put ahead of the outbox.
  claim never uses listener.Connection.send except [reply, send_outbox]
  claim after listener.Connection.read_line_or failed :too_long { State.take_output called }

  var allowance = Bucket.full(pace, Clock.monotonic())
  while catch_up(edit connection, seat) {
    line = next_line(edit connection, seat) else continue
    if not keep_pace(edit connection, seat, edit allowance, line.tokens()) { return }
    response = respond(seat, line)
    if response.reply is some(text) and not reply_after_outbox(edit connection, seat, text) {
      return
    }

    if response.is_last { return }
  }
}

// Returns none if there's something to send before a whole line has arrived.
fn next_line(edit connection: listener.Connection, seat: Seat) -> Line? {
  // It isn't marked idle, or a shutdown could end it before it has sent the replay.
  received = connection.read_line_or(
    incoming.max_refused_size,
    state.output_added(seat.house),
    () => has_output(seat),
  ) catch :too_long {
    return :far_too_long
  }

  Line(try received)
}

// Waits until the player's pace allows these tokens. Only their own lines are held up, so it sends
// their outbox meanwhile. Like catch_up, it returns false if the connection has to end.
fn keep_pace(
  edit connection: listener.Connection,
  seat: Seat,
  edit allowance: Bucket,
  tokens: Size,
) -> Bool {
  for _ in 0..tokens {
    while allowance.try_take(pace, Clock.monotonic()) is :wait(delay) {
      if tasks.is_canceled() { fail listener.EndReason.draining }
      _ = state.output_added(seat.house).wait_until(delay, () => has_output(seat))
      if not catch_up(edit connection, seat) { return false }
    }
  }

  true
}

// What's left to do once a line has been acted on. Only a refusal and the map need a reply, since
// the house answers all else through the outbox.
data Response { reply: Text? = none, is_last: Bool = false }

fn respond(seat: Seat, line: Line) -> Response {
  match line {
    :fits(bytes) if bytes.trim().is_empty() => Response {}
    :fits(bytes) => obey(seat, command.parse(bytes)) catch refusal {
      Response { reply: refusal.line() }
    }
    :too_long => Response { reply: Refusal.line_too_long.line() }
    :far_too_long => Response { reply: Refusal.line_too_long.line(), is_last: true }
  }
}

fn obey(seat: Seat, asked: Command) -> Response fails Refusal {
  match asked {
    :join(_, _) => fail Refusal.already_joined
    :map => Response { reply: shared_state.read(Shared, state => state.settings.plan.map_lines()) }
    :quit => Response { is_last: true }
    :play(play) => {
      send_to_house(seat, play)
      Response {}
    }
  }
}

// Like catch_up, it returns false if the connection has to end. The reply then isn't sent.
fn reply_after_outbox(edit connection: listener.Connection, seat: Seat, text: Str) -> Bool {
  if not catch_up(edit connection, seat) { return false }
  reply(edit connection, seat, text)
  true
}

// This and send_outbox hold nothing back, so any wait for a player to read is one that the backlog
// knows of.
fn reply(edit connection: listener.Connection, seat: Seat, text: Str) {
  _sending = backlog.begin_sending(seat, connection.socket, text.size)
  connection.send(text)
  connection.flush()
}

fn has_output(seat: Seat) -> Bool { shared_state.read(Shared, state => state.has_output(seat)) }

// Sends what's in the player's outbox. Returns false if that was the last of it, because they had
// fallen too far behind or their house has closed.
fn catch_up(edit connection: listener.Connection, seat: Seat) -> Bool {
  is_closed = shared_state.read(Shared, state => state.is_closed(seat.house))
  outbox = shared_state.change(Shared, (state, _) => state.take_output(seat))
  send_outbox(edit connection, seat, outbox)
  not outbox.has_overflowed and not is_closed
}

fn send_outbox(edit connection: listener.Connection, seat: Seat, outbox: Outbox) {
  // Each part is sent once, in order.
  claim before listener.Connection.send(_, bytes) {
    outbox.parts.get(listener.Connection.send.calls.size) is some(part) and part.value == bytes
  }

  claim if succeeds { listener.Connection.send.calls.size == outbox.parts.size }

  if outbox.parts.is_empty() { return }
  _sending = backlog.begin_sending(seat, connection.socket, outbox.bytes)
  for part in outbox.parts { connection.send(part.value) }
  connection.flush()
}

pub fn send_to_house(seat: Seat, play: Play) fails Refusal {
  // A player is never kept from fleeing, looking or recalling for want of memory.
  claim if play is :act(:go(_) | :open(_)) { never fails :server_full }
  claim if play is :look | :recall(_) { never fails :server_full }

  match memory_policy.verdict(memory_policy.demand_of(play)) {
    :go_ahead => {
      shared_state.change(Shared, (state, tx) => state.play(edit tx, seat, play, Clock.monotonic()))
    }
    :refuse => fail Refusal.server_full
    :give_up_night(timing) => shared_state.change(Shared, (state, tx) => {
      if not state.has_night(seat.house) { fail Refusal.no_night }
      state.give_up_night(edit tx, seat.house, timing, Clock.monotonic())
    })
  }
}

// The listener calls this whenever a connection ends, unless handle_connection returned normally.
pub fn send_goodbye(socket: net.Conn, reason: listener.EndReason) {
  claim before Net.write(_, bytes) { last Refusal.line returned line and line == bytes }

  refusal: Refusal = match reason {
    :full => :server_full
    :too_long => :line_too_long
    :draining => :shutting_down
    :idle | :stopped(_) | :closed | :aborted => return
  }

  _ = Net.write(socket, refusal.line())
}
