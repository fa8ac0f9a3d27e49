#!/bin/sh
# A job has to go back to its own scheduler, so a program that copies one must not compile.
set -e
mkdir -p tmp
trap 'rm -f tmp/misuse.stet' EXIT

cat > tmp/misuse.stet <<'END'
import ../framedrop { Frame, Packet, Scheduler, Settings }

fn main() {
  var scheduler = Scheduler(Settings { workers: 1, buffers: 1 })
  _ = scheduler.submit(Packet { stream: 0, number: 0, frame: Frame { display_at: 1s, cost: 1ms } })
  var twin = copy scheduler
  job = scheduler.start(0s) else return
  _unfinished = twin.start(0s)
  twin.finish(job, 1ms)
  Console.print("{twin.deliver(1s)?.report.outcome else return}")
}
END

if errors=$(stet check tmp/misuse.stet 2>&1); then
  echo "a scheduler can be copied"
  exit 1
fi

echo "$errors" | grep "can't be copied" || { echo "$errors"; exit 1; }
