// A request that lacks memory or a turn is told `ERR busy`. The scripts in test/ use real memory.
import runtime
import sim
import tasks
import server/listener
import server/saved_state_disk
import server/scenarios { checkpoint, write_bytes }
import server/slots
import ../main
import ../state { database }
import ../talk
import ../turns
import ./protocol { listed, put_request, reroute }
import ./running { put_pieces, send, sign_in, usual_settings, with_server }

with scenarios

// ## Memory

test "while memory is short, nothing is added, but what's stored can be sent again" {
  with_server(() => {
    sign_in("publisher")
    put_pieces("r1 v1")
    first = reroute(1, 10, "r1", "v1")
    expect send("publisher", first) == "OK\n"

    runtime.simulate_memory_shortage(true)
    since = checkpoint()
    put_pieces("r1 v1")  // They're stored already.
    additions = [put_request("summit"), reroute(2, 20, "r1", "v1")]
    for request in additions { expect send("publisher", request) == "ERR busy\n" }
    expect since.was_logged("memory was short") and since.was_logged("raise STET_MEMORY")
    for request in [put_request("r1"), first] { expect send("publisher", request) == "OK\n" }
    expect send("hiker", "LIST\n") == "OK 1\nREGION ridge 1\nREGION valley 1\nEND\n"

    runtime.simulate_memory_shortage(false)
    for request in additions { expect send("publisher", request) == "OK\n" }
  })
}

// The server, with each connection stopped once it needs more than SESSION_BYTES of memory.
fn serve_with_small_sessions() -> u8 {
  memory = Env.get("SESSION_BYTES")?.to_int() else 9_000_000
  listening = listener.Options { ..talk.options, limits: tasks.Limits { memory } }
  main.serve(listening, data => saved_state_disk.open_in(database, data)) catch _ { return 1 }
  0
}

test "wherever a write runs out of memory, it's told ERR busy, and can be sent again" {
  sim.allow_panics(100)
  request =
    each(put_request("y".repeat(60_000)), "PUBLISH 1\nREGION ridge\n{listed("x").repeat(900)}END\n")

  scenarios.run(serve_with_small_sessions, settings: usual_settings, () => {
    sign_in("publisher")
    put_pieces("x")
    for kilobytes in 30..400 by 10 {
      scenarios.kill()
      scenarios.start(["SESSION_BYTES={kilobytes * 1_000}"])
      sign_in("with {kilobytes}")
      since = checkpoint()
      reply = send("with {kilobytes}", request)
      if reply == "OK\n" and kilobytes > 30 { return }  // The first has to be too little.
      expect reply == "ERR busy\n" and since.was_logged("memory was short")
    }

    panic("it never had enough")
  })
}

// ## Turns

// Others have every turn for such work, for the server's first 45 s.
fn with_turns_taken(work: turns.Work, scenario: fn()) {
  scenarios.run(
    () => with slots.Slots = slots.SlotTable.new() {
      tasks.cancel_when(main.main, () => {
        _ = tasks.map_index(4, _ => {
          turns.in_turn(work, () => tasks.sleep(45s)) catch _ { panic("the line was empty") }
        })

        _ = tasks.sleep(forever)
      })
    },
    settings: usual_settings,
    scenario,
  )
}

test "a hiker who can't get a turn at planning is told to try later, and can" {
  with_turns_taken(:plan(0), () => {
    expect write_bytes("hiker", "PLAN\nEND\n", 35s).bytes() == "ERR busy\n"
    expect send("hiker", "LIST\n") == "OK 0\nEND\n"
    expect write_bytes("hiker", "PLAN\nEND\n", 35s).bytes() == "OK 0\nEND\n"
  })
}

test "a large request waits for its turn or is told to try later, and a small one doesn't wait" {
  (work, lines) =
    each((turns.Work.plan(11), "WANT ridge\n"), (turns.Work.steps(11, 1), "REUSE\nWANT ridge\n"))
  with_turns_taken(work, () => {
    sign_in("publisher")
    put_pieces("r1")
    var edition = "PUBLISH 1\nREGION ridge\n{listed("r1")}", holdings = ""
    for at in 0..10 { edition.add("CROSS n{at} path 0 0\n") }
    for at in 0..10 {
      edition.add("REGION n{at}\nCROSS ridge path 0 0\n")
      holdings.add("HAVE n{at} 1\n")
    }

    expect send("publisher", "{edition}END\n") == "OK\n"
    large = "PLAN\n{holdings}{lines}END\n"
    expect write_bytes("large", large, 1s).bytes().is_empty()
    expect write_bytes("small", "UPDATE\n{lines}END\n", 1s).bytes().ends_with("READY 1\nEND\n")
    expect write_bytes("large", "", 35s).bytes() == "ERR busy\n"
    expect write_bytes("large", large, 35s).bytes().starts_with("OK 1\n")
  })
}
