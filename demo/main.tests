import sim
import system { FakeEnv, FakeLog, FakeStdout }

test "it draws a row for each broadcast" {
  sim.set_max_delay(0ms)
  with Console = FakeStdout.new(),
      Log = FakeLog.new(),
      Env = FakeEnv { arguments: ["--streams", "2", "--load", "30", "--frames", "5"] } {
    expect main() == 0
    expect Console.out.utf8_lossy() == """
          IBBPB
        0 #####
        1 #####
      # shown  ~ late  . overload  _ lost reference  t too late  b no buffer
      10 shown, 0 late, 0 dropped, longest freeze 0 ms

      """
  }
}
