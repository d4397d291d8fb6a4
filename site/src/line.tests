const short = 5
const long = 6

fn line_of(drivers: [Int]) -> Line {
  var line = Line()
  for driver in drivers { line.join(driver) }
  line
}

fn order(line: Line) -> List<Int> { line.places.map(place => place.driver) }

fn call(edit line: Line) -> Int? { line.call_next()?.driver }

fn serve(edit line: Line, miles: Int, rules: Rules = Rules {}) {
  _ = line.call_next()
  line.give_fare(miles, rules)
}

test "drivers are called in the order that they joined" {
  var line = line_of([7, 3, 7, 5])
  expect [call(edit line), call(edit line), call(edit line)] == [some(7), some(3), some(5)]
  expect call(edit line) is none
}

test "a short fare holds a place, which can't be called until the driver is back" {
  var line = line_of([1, 2, 3])
  serve(edit line, short)
  expect order(line) == [1, 2, 3]
  expect call(edit line) == 2
  line.check_in(1)
  expect call(edit line) == 1
  expect order(line) == [2, 1, 3]
}

test "a pass works once" {
  var line = line_of([1, 2, 3])
  serve(edit line, short)
  line.check_in(1)
  serve(edit line, long)
  line.join(1)
  line.check_in(1)
  expect order(line) == [2, 3, 1]
  expect (line.passes_earned, line.passes_spent) == (1, 1)
}

test "a second short fare earns a new pass only if the rules say so" {
  repeats_passes = each(true, false)
  var line = line_of([1, 2])
  serve(edit line, short, rules: Rules { repeats_passes })
  line.check_in(1)
  serve(edit line, short, rules: Rules { repeats_passes })
  expect order(line).has(1) == repeats_passes
}

test "a driver who is sent back goes next, even before a pass" {
  var line = line_of([1, 2, 3, 4])
  serve(edit line, short)
  expect [call(edit line), call(edit line)] == [some(2), some(3)]
  expect [line.send_back(), line.send_back(), line.send_back()] == [some(3), some(2), none]
  line.check_in(1)
  expect [call(edit line), call(edit line), call(edit line)] == [some(2), some(3), some(1)]
}

test "a wasted call doesn't spend a pass, but leaving does" {
  var line = line_of([1, 2])
  serve(edit line, short)
  line.check_in(1)
  expect call(edit line) == 1 and line.send_back() == 1
  expect line.places[0].has_pass and line.passes_spent == 0
  line.leave(1)
  line.join(1)
  expect order(line) == [2, 1] and line.passes_spent == 1
}
