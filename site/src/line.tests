const short = 5
const long = 6

fn line_of(drivers: [Int]) -> Line {
  var line = Line()
  for driver in drivers { line.join(driver) }
  line
}

fn order(line: Line) -> List<Int> { line.places.map(place => place.driver) }

fn call(edit line: Line) -> Int? { line.call_next()?.driver }

fn serve(edit line: Line, miles: Int, rules: Rules = Rules {}) {
  _ = line.call_next()
  line.give_fare(miles, rules)
}

test "drivers are called in the order that they joined" {
  var line = line_of([7, 3, 7, 5])
  expect [call(edit line), call(edit line), call(edit line)] == [some(7), some(3), some(5)]
  expect call(edit line) is none
}

test "a short fare holds a place, which can't be called until the driver is back" {
  var line = line_of([1, 2, 3])
  serve(edit line, short)
  expect order(line) == [1, 2, 3]
  expect call(edit line) == 2
  line.check_in(1)
  expect call(edit line) == 1
  expect order(line) == [2, 1, 3]
}

test "a pass works once" {
  var line = line_of([1, 2, 3])
  serve(edit line, short)
  line.check_in(1)
  serve(edit line, long)
  line.join(1)
  line.check_in(1)
  expect order(line) == [2, 3, 1]
  expect (line.passes_earned, line.passes_used, line.passes_given_up) == (1, 1, 0)
}

test "a second short fare earns a new pass only if the rules say so" {
  repeats_passes = each(true, false)
  var line = line_of([1, 2])
  serve(edit line, short, rules: Rules { repeats_passes })
  line.check_in(1)
  serve(edit line, short, rules: Rules { repeats_passes })
  expect order(line).has(1) == repeats_passes
}

test "a driver who is sent back goes next, even before a pass" {
  var line = line_of([1, 2, 3, 4])
  serve(edit line, short)
  expect [call(edit line), call(edit line)] == [some(2), some(3)]
  expect [line.send_back(), line.send_back(), line.send_back()] == [some(3), some(2), none]
  line.check_in(1)
  expect [call(edit line), call(edit line), call(edit line)] == [some(2), some(3), some(1)]
}

test "a wasted call doesn't use a pass, and leaving gives it up" {
  var line = line_of([1, 2])
  serve(edit line, short)
  line.check_in(1)
  expect call(edit line) == 1 and line.send_back() == 1
  expect line.places[0].has_pass and (line.passes_used, line.passes_given_up) == (0, 0)
  line.leave(1)
  line.join(1)
  expect order(line) == [2, 1] and (line.passes_used, line.passes_given_up) == (0, 1)
}

// The README's order as plain lists, with no tiers or tickets. The first `called` of `forward` are
// called now, and the rest of those were sent back.
data Model {
  forward: List<Int> = [],
  called: Int = 0,
  passes: List<Int> = [],
  queue: List<Int> = [],
  away: List<Int> = [],
  holders: List<Int> = [],
  used: Int = 0,
  given_up: Int = 0,
}

fn Model.order(self) -> List<Int> { @forward + @passes + @queue }

fn Model.standing(self, driver: Int) -> Standing {
  if @forward.find(driver) is some(at) {
    return if at < @called { :called } else { :sent_back }
  }

  if @queue.has(driver) { return :queued }
  if @away.has(driver) { :returning } else { :priority }
}

fn Model.call(edit self) -> Int? {
  if @called == @forward.size {
    next = try (@passes + @queue).filter(driver => not @away.has(driver)).first()
    @passes.retain(driver => driver != next)
    @queue.retain(driver => driver != next)
    @forward.push(next)
  }

  @called += 1
  @forward[@called - 1]
}

fn Model.send_back(edit self) -> Int? {
  if @called == 0 { return none }
  @called -= 1
  @forward[@called]
}

fn Model.give_fare(edit self, is_short: Bool, repeats_passes: Bool) {
  driver = copy @forward[0]
  is_earned = is_short and (repeats_passes or not @holders.has(driver))
  if @holders.has(driver) { @used += 1 }
  @remove(driver)
  if not is_earned { return }
  @passes.push(driver)
  @away.push(driver)
  @holders.push(driver)
}

fn Model.remove(edit self, gone: Int) {
  if @forward[..@called].has(gone) { @called -= 1 }
  @forward.retain(driver => driver != gone)
  @passes.retain(driver => driver != gone)
  @queue.retain(driver => driver != gone)
  @away.retain(driver => driver != gone)
  @holders.retain(driver => driver != gone)
}

// With so few drivers, the steps often name one who's in line already.
type Driver = Int where 0 <= it <= 5

type Step =
  | join(Driver)
  | call
  | send_back
  | fare(is_short: Bool, repeats_passes: Bool)
  | check_in(Driver)
  | leave(Driver)

fn take_step(edit line: Line, edit model: Model, step: Step) {
  match step {
    :join(driver) => {
      line.join(driver)
      if not model.order().has(driver) { model.queue.push(driver) }
    }
    :call => expect call(edit line) == model.call()
    :send_back => expect line.send_back() == model.send_back()
    :fare(is_short, repeats_passes) => if model.called > 0 {
      line.give_fare(if is_short { short } else { long }, Rules { repeats_passes })
      model.give_fare(is_short, repeats_passes)
    }
    :check_in(driver) => {
      line.check_in(driver)
      model.away.retain(other => other != driver)
    }
    :leave(driver) => {
      line.leave(driver)
      if model.holders.has(driver) { model.given_up += 1 }
      model.remove(driver)
    }
  }
}

// Two drivers earn passes and two more are called, so that even a few steps meet some of each.
const opening: List<Step> = [:call, :call, :fare(true, true), :fare(true, true), :call, :call]

test "a line agrees with plain lists, whatever happens to it" (steps: List<Step>) {
  var line = line_of([0, 1, 2, 3, 4]), model = Model { queue: [0, 1, 2, 3, 4] }
  for step in opening + steps {
    take_step(edit line, edit model, step)
    expect order(line) == model.order()
    expect (line.passes_used, line.passes_given_up) == (model.used, model.given_up)
    for place in line.places {
      expect place.standing == model.standing(place.driver)
      expect place.has_pass == model.holders.has(place.driver)
    }
  }
}
