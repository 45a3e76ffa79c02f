// What a visitor sees: what the app is for, beside the sign-in form.
import ../../share/field { Clue, Grid }
import ../../share/plan { Variety }
import ./field_map { FieldMap }
import ./sign_in { SignInForm }

const clues = [Clue { feature: :slope, place: :south }, Clue { feature: :wet, place: :south_east }]
const half_sown: List<Variety> = [0, 1, 2, 3, 1, 0, 2, 3, 0, 1, 3, 2, 1, 0, 3]

pub view Welcome() {
  <main class="welcome workbench">
    <div class="stack">
      <h1>"Was it the variety, or was it the soil?"</h1>
      <p class="muted">
        "Walk a field, read its clues, and lay out a fair trial. Then see the harvest, and find out whether the ground fooled you."
      </p>
      <div aria-hidden="true">
        <FieldMap
          grid={Grid { rows: 4, columns: 6 }}
          clues={clues}
          sown={half_sown}
          label="A half-sown field"
        />
      </div>
    </div>
    <SignInForm/>
  </main>
}
