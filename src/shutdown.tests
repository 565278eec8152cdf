import ./helpers { at }

const press = Request.change(:press(:left))

fn Shutdown.spend(edit self, time: Duration) { @note_change(Clock.monotonic() - time) }

fn after_signal(check: concurrent fn()) {
  tasks.cancel_when(
    () => {
      _ = tasks.sleep(forever)
      check()
    },
    () => {},
  )
}

test "before a signal, every line is obeyed, however long the changes take" {
  var shutdown = Shutdown.new()
  shutdown.spend(1m)
  expect shutdown.admit(each(press, :budget(1000), :report), at(1s))
  expect shutdown.last_report_time() == Clock.monotonic()
}

test "after a signal, the changes get 250 ms, and a budget is obeyed even later" {
  after_signal(() => {
    var shutdown = Shutdown.new()
    shutdown.spend(249ms)
    expect shutdown.admit(press, at(1s)) and not shutdown.admit(:report, at(1s))

    shutdown.spend(1ms)
    expect not shutdown.admit(press, at(2s)) and not shutdown.admit(press, at(3s))
    expect shutdown.admit(:budget(1000), at(4s))
    expect shutdown.last_report_time() == at(2s)
  })
}
