// How figures and messages are written. A figure that doesn't exist yet is a dash.
import ./clock { minute }

const dash = "–"

pub fn dollars(cents: Int?) -> Text {
  amount = cents else return dash
  "${(amount / 100).with_commas()}.{(amount % 100).zero_pad(2)}"
}

pub fn minutes(seconds: Int?) -> Text {
  tenths = ((seconds else return dash) * 10 + minute / 2) / minute
  "{tenths / 10}.{tenths % 10} min"
}

pub fn percent(number: Int?) -> Text { number.map(whole => "{whole}%") else dash }

pub fn quoted_wait(wait: Int?) -> Text { wait.map(whole => "{whole} min") else "None in sight" }

pub fn called(name: Str) -> Text { "{name} is called to the curb" }

expect dollars(120_905) == "$1,209.05" and dollars(none) == dash
expect minutes(145) == "2.4 min" and minutes(598) == "10.0 min" and minutes(none) == dash
