// The time that My hospital runs on.

pub var now = Clock.now()

task keep_time {
  loop {
    await sleep(10s)
    update()
  }
}

pub fn update() { @now = Clock.now() }
