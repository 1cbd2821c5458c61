// Clears that take several changes. They run on a server with a route that clears two at a time.
import tasks
import server/http { Request, Response, SignedIn }
import server/saved_state
import server/saved_state_disk
import server/scenarios { Reply, TestClient, power_loss, set_disk_fault, start }
import server/verbs { Verbs }
import ./clearing
import ./scenes { accept_from, folder, sign_up, write_to }
import ./state { database }

fn main() {
  with saved_state.Store = saved_state_disk.open(database) {
    scenes.serve_with(router => router.write("POST /clear-in-twos", clear_in_twos))
  }
}

fn clear_in_twos(caller: SignedIn<Text>, request: Request) -> Response {
  clearing.clear_in_batches(caller, request, 2)
}

fn clear_once(member: TestClient, key: Str) -> Reply {
  member.with_header("idempotency-key", key).post("/clear-in-twos", "")
}

// Signs up members who each leave a message in Ann's requests.
fn crowd_of(name: Str, size: Size) -> List<Text> {
  names = List.filled_by(size, at => "{name}{at}")
  for sender in names { expect write_to(sign_up(sender), "ann").status() == 201 }
  names
}

test "one call clears any number of batches, and its retry moves nothing more" with scenarios {
  size = each(0..=5)
  scenarios.run(main, () => {
    ann = sign_up("ann")
    early = crowd_of("early", size)
    expect clear_once(ann, "first").int_at("cleared") == size
    late = crowd_of("late", 3)
    expect clear_once(ann, "first").int_at("cleared") == size
    expect folder(ann, "declined").sorted() == early and folder(ann, "requests").sorted() == late
  })
}

test "whatever fails, what a clear counted has left the requests, and no message is lost"
    with scenarios {
  set_time_limit(5m)
  scenarios.run(main, () => {
    ann = sign_up("ann")
    crowd = crowd_of("fake", 5)
    reply = simulate(() => clear_once(ann, "first"))
    power_loss()
    start([])

    expect (folder(ann, "requests") + folder(ann, "declined")).sorted() == crowd
    if reply.end is :status(200) { expect folder(ann, "requests").is_empty() }
    expect clear_once(ann, "first").status() == 200 and folder(ann, "declined").sorted() == crowd
  })
}

test "clears that race with each other, an acceptance and a new request count each move once"
    with scenarios {
  set_time_limit(5m)
  scenarios.run(main, () => {
    (ann, late) = (sign_up("ann"), sign_up("late"))
    crowd = crowd_of("fake", 5)
    replies = simulate(only: [], () => {
      tasks.map_index(4, at => {
        if at == 0 { return write_to(late, "ann") }

        // These wait for the same time as a first message does.
        _ = tasks.sleep(250ms)
        if at == 1 { accept_from(ann, "fake0") } else { clear_once(ann, "key{at}") }
      })
    })

    expect replies.map(reply => reply.status()) == [201, 204, 200, 200]
    (requests, declined) = (folder(ann, "requests"), folder(ann, "declined"))
    expect folder(ann, "inbox") == ["fake0"] and requests.all(name => name == "late")
    expect (requests + declined).sorted() == crowd[1..] + ["late"]

    // The one that's accepted may have been cleared first.
    counted = replies[2..].sum(reply => reply.int_at("cleared"))
    expect counted == declined.size or counted == declined.size + 1
  })
}

test "a clear and the retries that overlap it all give the whole count" with scenarios {
  scenarios.run(main, () => {
    ann = sign_up("ann")
    crowd = crowd_of("fake", 12)
    counts = tasks.map_index(2, _ => clear_once(ann, "first").int_at("cleared"))
    expect counts == [12, 12] and clear_once(ann, "first").int_at("cleared") == 12
    expect folder(ann, "declined").sorted() == crowd.sorted()
  })
}

type ClearKey = no_key | one | other
type Delay = Int where 0 <= it <= 6
type CrowdSize = Int where 0 <= it <= 12

// A sync takes 10 ms, so a clear can begin during any batch of another.
test "however clears overlap, those under one key agree, and every move is counted once" (
  size: CrowdSize,
  clears: [(ClearKey, Delay); 4],
) with scenarios {
  set_time_limit(5m)
  scenarios.run(main, () => {
    ann = sign_up("ann")
    crowd = crowd_of("fake", size)
    set_disk_fault(:slow(10ms))
    counts = tasks.map(clears, ((key, delay)) => {
      _ = tasks.sleep(10ms * delay)
      reply = if key is :no_key {
        ann.post("/clear-in-twos", "")
      } else {
        clear_once(ann, key.name)
      }

      reply.int_at("cleared")
    })

    var total = 0, first_counts = Map<ClearKey, Int>()
    for at, (key, _) in clears {
      if key is :no_key or not first_counts.has(key) {
        total += counts[at]
        first_counts[key] = counts[at]
      }

      expect counts[at] == first_counts[key]
    }

    expect total == size and folder(ann, "declined").sorted() == crowd.sorted()
  })
}
