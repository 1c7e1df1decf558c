locked port Lists = Relay<List<Int>>

data Broken { batch: Int }

test "cores that race take each lane's turns in order" {
  simulate(() => {
    with Lists = new(2, () => List<Int>()) {
      cores.each(3, core => {
        for batch in core..7 by 3 {
          for lane in 0..2 { in_turn(Lists, lane, batch, (edit seen) => seen.push(batch)) }
        }
      })

      for lane in 0..2 { expect finish(Lists, lane) == [0, 1, 2, 3, 4, 5, 6] }
    }
  })
}

test "a failure in one turn stops the cores that wait for later ones" {
  broken = each(0..4)
  simulate(() => {
    with Lists = new(1, () => List<Int>()) {
      expect cores.each(3, core => {
        for batch in core..7 by 3 {
          in_turn(Lists, 0, batch, (edit _) => {
            if batch >= broken { fail Broken { batch } }
          })
        }
      }) fails Broken { batch } and batch == broken
    }
  })
}
