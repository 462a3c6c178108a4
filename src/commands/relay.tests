// Runs `live` beside the model server, on a simulated clock.
import server/scenarios { start_command }
import /src/client { Atom }
import /src/main { entry, log_of, motd_end, with_tool }
import /src/network { Connection, Network, Nick, Step }

type Happening =
  | server(Step)
  | finish_greeting
  | lose_connection
  | announce(List<Nick>, List<Atom>)
  | pause

type Happenings = List<Happening> where it.size <= 30
type SmallBurst = Int where 1 <= it <= 3

// Plays the bot and the model server beside a running `live`.
type Relay {
  live: scenarios.HostProcess,
  is_ascii: Bool,
  real: Network = Network {},
  is_open: Bool = false,
  is_ready: Bool = false,
  queue: List<(List<Nick>, Text)> = [],
  screens: List<List<Text>> = List.filled(Nick.all.size, List<Text>()),
  times: List<(Int, Int)> = [],  // Each line was printed between these two, in milliseconds.
  now: Int = 0,
}

fn Relay.act(edit self, happening: Happening) {
  var lines = List<Text>()
  match happening {
    // Who is one person stays the same, so that each has one screen.
    :server(:live(:connect(connection))) => {
      lines = @real.run(:live(:connect(Connection { ..connection, is_ascii: @is_ascii })))
      (@is_open, @is_ready) = (true, false)
    }
    :server(step) => lines = @real.run(step)
    :finish_greeting => (lines, @is_ready) = ([motd_end], @is_open)
    :lose_connection => (lines, @is_open, @is_ready) = (["ERROR :Closing link"], false, false)
    :announce(to, atoms) => {
      // The end has no spaces, so it fills its lines to the last byte.
      text = client.message_of(atoms.first_items(8)) + "x".repeat(500)
      @queue.push((to + [:short], text))
      lines = [entry((to + [:short]).map(nick => nick.text), text)]
    }
    :pause => {}
  }

  @live.type_text(log_of(lines))
  @pass(if happening is :pause { 1511 } else { 311 })
}

// Lets the time pass, and has the server relay what's printed meanwhile.
fn Relay.pass(edit self, ms: Int) {
  scenarios.wait(ms * 1ms)
  for line in @live.stdout().lines()[@times.size..] {
    expect @is_ready
    @times.push((@now, @now + ms))
    for nick in Nick.all { @screens[Int(nick)].append(@real.relay("{line}\r\n", nick)) }
  }

  @now += ms
}

test "whatever happens meanwhile, live gets each text to its recipients once, at the pace" (
  first: Connection,
  burst: SmallBurst,
  to: List<Nick>,
  atoms: List<Atom>,
  happenings: Happenings,
) with scenarios {
  connect = Happening.server(:live(:connect(first)))
  with_tool(() => {
    live = start_command("live --burst {burst} --interval 1000")
    var relay = Relay { live, is_ascii: first.is_ascii }
    for happening in [connect, :finish_greeting, :announce(to, atoms)] + happenings {
      relay.act(happening)
    }

    if not relay.is_ready {
      for happening in [connect, :finish_greeting] { relay.act(happening) }
    }

    live.close_input()
    while live.exit_code() is none { relay.pass(5000) }
    expect live.exit_code() == 0 and live.stderr() == ""

    for nick in Nick.all {
      expect client.shows_whole(relay.screens[Int(nick)], relay.real.meant_for(relay.queue, nick))
    }

    for last, (_, end) in relay.times {
      for index, (start, _) in relay.times[..=last] {
        expect last - index + 1 <= burst + (end - start) / 1000
      }
    }
  })
}
