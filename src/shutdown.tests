// Runs `main` twice on one fake disk, as a router sees it: over a plain connection, with a SIGTERM
// between the two runs.
import fake_net { FakeNet, Network }
import json
import system { FakeDisk, FakeEnv }
import tasks
import server/fakes { FakeSignal }
import ./main

const port = 8_080

fn environment() -> FakeEnv {
  FakeEnv { vars: Map.of_pairs([("ADMIN_NAME", "admin"), ("ADMIN_PASSWORD", "a long password")]) }
}

with Env = environment(), Fs, Disk, FileInfo, FileControl = FakeDisk.new()
with Network = fake_net.new_fake_network(fake_net.no_faults), Net = FakeNet {}

// Returns the body of the response, which has to be a success.
fn call(route: Str, token: Str, body: Str = "") -> Text {
  headers = "host: localhost\r\nconnection: close\r\ncontent-type: application/json\r\n"
    + "authorization: Bearer {token}\r\ncontent-length: {body.size}\r\n"

  (response, _) = fakes.send_request(port, "{route} HTTP/1.1\r\n{headers}\r\n{body}", false, 0)
  expect response.starts_with("HTTP/1.1 20")
  response.cut_text("\r\n\r\n").1 else panic("the response has no body")
}

// Returns what the server says about its table, and about twenty flows.
fn answers(key: Str) -> List<Text> {
  flows =
    List.filled_by(20, i => "GET /lookup?src=2001:db8::1&src_port={i}&dst=2001:db8::2&dst_port=443")
  (flows + ["GET /hops", "GET /last-change"]).map(route => call(route, key))
}

test "a server that's stopped and started again gives the same answers" {
  (_, (key, before)) = with Signal = FakeSignal { at_ms: 10_000 } {
    tasks.all(
      () => main.main(),
      () => {
        _ = tasks.sleep(1s)
        session = json.parse(
          call("POST /login", "", `{"name":"admin","password":"a long password"}`)
        )
          .at("token")
          .text()
        key = json.parse(call("POST /keys", session, `{"kind":"operator","label":"test"}`))
          .at("key")
          .text()
        for name in ["a", "b", "c"] {
          _ = call("POST /hops", key, json.object().put("name", name).finish())
        }

        (copy key, answers(key))
      },
    )
  }

  fakes.reset_process()
  (_, after) = with Signal = FakeSignal { at_ms: 60_000 } {
    tasks.all(
      () => main.main(),
      () => {
        _ = tasks.sleep(1s)
        answers(key)
      },
    )
  }

  expect after == before
}
