// Carries out the requests that edit the rota. Nothing here waits.
import ./protocol { Update }
import ./rota { Rota }

// Returns the lines that come before the reply's "ok".
pub fn update(edit rota: Rota, request: Update) -> Text {
  match request {
    :worker(name, skills) => rota.set_skills(name, skills)
    :shift(name, span) => rota.add_shift(name, span)
    :off(name, span) => rota.remove_shift(name, span)
    :travel(a, b, minutes) => rota.set_travel(a, b, minutes)
  }

  ""
}
