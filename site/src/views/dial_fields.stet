// A row of fields for some of the five numbers that she sets.
import widgets/toasts
import ../rules/dials { Dial }
import ../rules/thousandths { to_float }
import ../state/session

fn set(dial: Dial, typed: F64) {
  next = dial.set_in(session.current, typed) else return toasts.show(dial.refusal(), kind: :warning)
  session.commit(next)
}

pub view DialFields(dials: [Dial]) {
  <div class="fields">
    for dial in dials {
      <label>
        {dial.label}
        <input
          inputmode="decimal"
          value={to_float(dial.value_in(session.current))}
          on.change={set(dial, value)}
        />
      </label>
    }
  </div>
}
