test "a push hands back a spare, and a pop keeps one" {
  var ring = Ring<Text>.new(["spare"]), item = "first"
  ring.push(edit item)
  expect item == "spare"

  ring.pop(edit item)
  expect item == "first"

  item = "second"
  ring.push(edit item)
  expect item == "spare" and ring.at(0) == "second"
}

type Capacity = Int where 1 <= it <= 5
type Step = push | pop | remove(u8, u8)

test "a ring behaves like a list" (capacity: Capacity, steps: List<Step>) {
  var ring = Ring<Int>.new(List.filled(capacity, -1)), model = List<Int>()
  for number, step in steps {
    var item = number
    match step {
      :push => if model.size < capacity {
        ring.push(edit item)
        model.push(number)
      }
      :pop => if model.size > 0 {
        ring.pop(edit item)
        expect item == model.remove(0)
      }
      :remove(a, b) => {
        to = Int(a) % (model.size + 1)
        from = Int(b) % (to + 1)
        ring.remove_range(from, to)
        model.remove_range(from, to)
      }
    }

    expect List.filled_by(ring.size, i => ring.at(i)) == model
  }
}
