// A proxy gives each request two tries. web-1 fails a fifth of its requests, and none is lost.

import random
import twochoice { Balancer, Outcome }

fn send_request(server: Str, edit rng: random.Rng) -> Outcome {
  if server == "web-1" and rng.below(5) == 0 { :failed } else { :succeeded }
}

// Returns how many tries the request took, or none if it was lost.
fn serve(edit servers: Balancer<Text>, edit rng: random.Rng) -> Int? {
  var avoid: Text? = none
  for tries in 1..=2 {
    job = try servers.pick_avoiding(avoid, Clock.monotonic(), rng.next())
    outcome = send_request(job.endpoint, edit rng)
    servers.finish(job, outcome, Clock.monotonic())
    if outcome is :succeeded { return tries }
    avoid = job.endpoint
  }

  none
}

fn main() {
  var servers = Balancer<Text>.new(), rng = random.new(7), saved = 0, lost = 0
  for name in ["web-1", "web-2", "web-3"] { servers.add(name, Clock.monotonic()) }
  for _ in 0..30_000 {
    if serve(edit servers, edit rng) is some(tries) { saved += Int(tries > 1) } else { lost += 1 }
  }

  Console.print("Of 30,000 requests, {saved} were saved by a retry, and {lost} were lost.")
}
