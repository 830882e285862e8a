import site
import widgets/dialog { ConfirmDialog }
import widgets/toasts { ToastList }
import ./current
import ./keys
import ./mine
import ./play
import ./views/board { Board }
import ./views/controls { Controls, SoundSwitch }
import ./views/help { Help }
import ./views/picker { Picker }
import ./views/scores { Commentary, Scores }

const config = site.Config { wasm: ["site/src/searches"] }

view Page() {
  <main
    class="dark"
    class.lost={play.shows_loss}
    on.keydown={keys.press(event)}
    on.keydown.enter={keys.press_enter(event)}
    on.keydown.escape={mine.stop_searching()}
  >
    <header>
      <h1>"Kites and Darts " <span>"Courtyard"</span></h1>
      <p>
        "Pave your way to every fountain. You choose a few tiles, and all that they force are free."
      </p>
      <div class="row"><Picker/><SoundSwitch/><Help/></div>
    </header>
    <Scores/>
    <Board key={current.courtyard.id}/>
    <Commentary/>
    <Controls/>
    <ConfirmDialog/>
    <ToastList/>
  </main>
}
