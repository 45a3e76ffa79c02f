// The first screen lists the trials that someone runs or has joined.
import ../../src/trials
import ./layout { Shell }

view HomeScreen() at "/" in Shell {
  live summaries = await Server.trials.list()

  <main class="flow">
    <h1>"Your trials"</h1>
    if @summaries.is_empty() { <div class="empty"><h2>"No trials yet"</h2></div> }
  </main>
}
