// The wording of the answers.
import big { Integer }
import ./collision { Verdict }
import ./schedule { Group }
import ./seconds

pub fn verdict(group: Group, found: Verdict) -> Text {
  match found {
    :clear_forever => "clear forever"
    :clear_until(end) => "clear for the first {seconds.format(end)}"
    :collides(time, length) => {
      lasting = if length is some(count) { "for {seconds.format(count)}" } else { "and never stop" }
      "{group.names} collide at second {time} ({seconds.format_big(time)}), {lasting}"
    }
  }
}

pub fn still_searching(name: Str, clear_until: Integer) -> Text {
  "still searching {name}, which is clear for the first {seconds.format_big(clear_until)}"
    + " (--within sets where to stop)"
}
