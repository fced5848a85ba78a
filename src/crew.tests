import system { FakeStdout }

with Stdout = FakeStdout.new()

test "each core is called once, and all of them have ended when it returns" {
  wanted = each(1..=4)
  simulate(() => {
    each_core(wanted, (core, count) => {
      _ = tasks.sleep(1s * core)
      Stdout.write("{core}/{count} ")
    })
  })

  calls = Stdout.out.utf8_lossy().words().map(word => "{word}").sorted()
  expect calls == List.filled_by(wanted, core => "{core}/{wanted}")
}

data Broken { core: Size }

test "a failure on any core ends the others' waits, and is the one that's reported" {
  broken = each(0..3)
  each_core(3, (core, _) => {
    if core != broken { _ = tasks.sleep(forever) }
    fail Broken { core }
  }) catch failure {
    expect failure.core == broken
    return
  }

  panic("the failure was lost")
}
