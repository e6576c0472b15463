const calm = 10

// Offers each frame of a program in turn, and returns the positions of those that are repeated.
// `sight` is how many frames are waiting, and `due` is the last position that keeps the pace.
fn repeats(program: [Int], spacing: Int, patience: Int, sight: Int, due: Int = 99) -> List<Int> {
  var search = Search.new(spacing, patience, calm), chosen = List<Int>()
  for at, activity in program {
    waiting = min(sight, program.size - at - 1)
    if search.offer(
      at + chosen.size,
      activity,
      waiting,
      due - at,
      index => program[at + 1 + index],
    ) {
      chosen.push(at)
    }
  }

  chosen
}

test "a still program is repeated as often as the spacing allows" {
  // Each repeat takes a tick too, so these are four ticks apart.
  expect repeats(List.filled(10, 0), spacing: 4, patience: 9, sight: 5) == [0, 3, 6, 9]
}

test "busy frames are passed over for a calm one" {
  expect repeats([50, 11, 60, 10, 70], spacing: 2, patience: 9, sight: each(0, 5)) == [3]
}

test "a calm frame gives way to a calmer one within the spacing, but not beyond it" {
  expect repeats([5, 8, 2, 9, 50, 50], spacing: 3, patience: 9, sight: 5) == [2]
  expect repeats([5, 50, 50, 50, 2, 50], spacing: 3, patience: 9, sight: 5) == [0, 4]
}

test "once its patience runs out, a search settles for the calmest that it has left" {
  expect repeats([20, 90, 90, 70, 60, 40, 50, 30], spacing: 2, patience: 3, sight: 9) == [5]
}

test "a search outlasts its patience for a calm frame, but only one that has come in" {
  program = [50, 50, 50, 50, 50, 50, calm, 50]
  expect repeats(program, spacing: 9, patience: 1, sight: 5) == [6]
  expect repeats(program, spacing: 9, patience: 1, sight: 4) == [1]
}

test "if a calm frame would air too late, a search settles for the calmest that it has left" {
  program = [50, 50, 60, 40, 70, 70, calm, 50]
  expect repeats(program, spacing: 9, patience: 2, sight: 9, due: 6) == [6]
  expect repeats(program, spacing: 9, patience: 2, sight: 9, due: 5) == [3]
}

test "with nothing in sight, it settles for a frame that's as calm as any that it passed" {
  expect repeats([40, 90, 90, 70, 40, 30, 50], spacing: 2, patience: 3, sight: 0) == [4]
}

test "a search ends at twice its patience, however a busy program goes" {
  falling = [90, 80, 70, 60, 50, 40]
  rising = [40, 50, 60, 70, 80, 90]
  expect repeats(falling, spacing: 2, patience: 2, sight: 9) == [4]
  expect repeats(rising, spacing: 2, patience: 2, sight: 0) == [4]
}

test "a new search forgets the frames that the one before it passed" {
  expect repeats([20, 5, 70, 80, 70, 90, 90], spacing: 2, patience: 2, sight: 0) == [1, 4]
}

test "a search that's topped up still remembers the frames that it passed" {
  var search = Search.new(spacing: 2, patience: 2, calm)
  for now in 0..4 {
    expect not search.offer(now, 40 + now, waiting: 0, time_left: 9, _ => 0)
  }

  search.top_up()
  expect not search.offer(4, 90, waiting: 0, time_left: 9, _ => 0)
  expect search.offer(5, 40, waiting: 0, time_left: 9, _ => 0)
}
