// The dialog in which an officer picks the colleague who is to take her trial over.
import text_search
import widgets/combobox
import widgets/dialog
import ../../share/stage { Stage }
import ../../src/handover { Colleague }

pub view ColleaguePicker(colleagues: [Colleague], stage: Stage, on.pick: Colleague, on.close) {
  var typed = ""
  live matches = colleagues.filter(it => text_search.contains("{it.name} {it.email}", @typed))

  <dialog.Dialog class="hand-over" aria-label="Hand this trial over" on.close={on.close()}>
    <div class="stack">
      <h2>"Who is to take this trial over?"</h2>
      if colleagues.is_empty() {
        <p class="empty">"No other officer or admin can take it."</p>
      } else {
        <combobox.Combobox
          aria-label="Colleague"
          placeholder="Search by name or email address"
          mode={:always_open}
          popup_label="Colleagues"
          text={@typed}
          options={@matches}
          on.input={@typed = value}
          on.pick={on.pick(value)}
        >
          view row(colleague) {
            <div class="wrap">
              <div>{colleague.name}</div>
              <small class="muted">
                {colleague.email}
                if colleague.is_invited { ", invited" }
              </small>
            </div>
          }
        </combobox.Combobox>
      }
      if stage is :open | :locked {
        <p class="muted">"Anyone who has joined this trial is left out until the reveal."</p>
      }
      <button type="button" on.click={on.close()}>"Cancel"</button>
    </div>
  </dialog.Dialog>
}
